// Daily factors in a town where May 6, 2025 was wet and May 13 was fine.
import server/scenarios { Reply, TestClient }
import ./scenes { add_source, add_street, admin, mark, post, with_server }
import ./steady_town { date, planner_of_town, steady }

with scenarios

// The permanent counters a and b average 252 and 492. The short count s had the wet day.
fn planner_of_wet_town() -> TestClient {
  planner = admin()
  for (id, level) in [("a", 10), ("b", 20)] {
    add_street(planner, id, "permanent")
    post(planner, id, "2025-01-01", steady(365, level))
    post(planner, id, "2025-05-06", steady(1, level / 2))
    post(planner, id, "2025-05-13", steady(1, level * 3 / 2))
  }

  add_street(planner, "s", "short")
  post(planner, "s", "2025-05-05", steady(1) + steady(1, level: 5) + steady(5))
  planner
}

// A permanent vehicle counter, and a permanent bicycle counter on a leisure route.
fn add_unrelated_counters(planner: TestClient) {
  add_street(planner, "cars", "permanent")
  post(planner, "cars", "2025-01-01", steady(365, level: 50), mode: :vehicle)
  add_street(planner, "park", "permanent")
  year = date("2025-01-01").through(date("2025-12-31"))
  post(
    planner,
    "park",
    "2025-01-01",
    year.flat_map(day => steady(1, level: if day.weekday() > 5 { 90 } else { 30 })),
  )
}

// In one week of May 2026, a and b have about twice last year's traffic.
fn report_in_2026(planner: TestClient) {
  post(planner, "a", "2026-05-04", steady(7, level: 20))
  post(planner, "b", "2026-05-04", steady(7, level: 40))
}

// The short count t is from the same week.
fn add_count_in_2026(planner: TestClient) {
  add_street(planner, "t", "short")
  post(planner, "t", "2026-05-04", steady(7, level: 30))
}

// Each day's basis, factor and absent sites.
fn scaling(estimate: Reply) -> List<Text> {
  List.filled_by(estimate.int_at("days.size"), index => {
    ["basis", "factor", "absent"].map(field => estimate.json_at("days.{index}.{field}")).join(" ")
  })
}

// The number of trials, the mean size of their errors, and the size that nine in ten were within.
fn errors(estimate: Reply) -> Text {
  ["trials", "mean_percent", "p90_percent"]
    .map(field => estimate.json_at("errors.{field}"))
    .join(" ")
}

const daily_s = "/years/2025/bicycle/estimates/s?factors=daily"
const daily_t = "/years/2026/bicycle/estimates/t?factor_year=2025&factors=daily"
const wet_day = "/years/2025/bicycle/factors/2025-05-06"

test "a date's factor names its lenders, which are of its own group and mode" {
  with_server(() => {
    planner = planner_of_wet_town()
    lenders = `[{"site":"a","count":132,"yearly_average":252},{"site":"b","count":252,"yearly_average":492}]`
    commuters =
      `{"pattern":"commuter","factor":1.930493,"basis":"daily","absent":[],"lenders":ALL}`.replace(
        "ALL",
        lenders,
      )
    expect planner.get(wet_day).json_at("groups") == "[{commuters}]"

    add_unrelated_counters(planner)
    post(planner, "a", "2025-05-06", steady(1, level: 900), mode: :vehicle)
    shown = planner.get(wet_day)
    expect shown.int_at("groups.size") == 2 and shown.json_at("groups.0") == commuters
    expect shown.text_at("groups.1.pattern") == "leisure"
    expect planner.get(daily_s).int_at("daily_average") == 252
    expect planner.get("/years/2025/vehicle/factors/2025-05-06").json_at("groups.0.lenders")
      == `[{"site":"cars","count":1212,"yearly_average":1212}]`
  })
}

type Spoiler = festival | spike | stuck | missing_hour

fn spoil_wet_day_at_b(planner: TestClient, spoiler: Spoiler) {
  match spoiler {
    :festival => { _ = mark(planner, "festival", "2025-05-06", "b") }
    :spike => post(planner, "b", "2025-05-06", [10, 11, 9999])
    :stuck => post(planner, "b", "2025-05-06", [7, 7, 7, 7, 7, 7])
    :missing_hour => {
      expect planner.delete("/sites/b/counts/bicycle/2025-05-06").status() == 204
      post(planner, "b", "2025-05-06", steady(1)[..23])
    }
  }
}

test "a site doesn't lend a day that isn't usable" {
  spoiler = each(Spoiler.all)
  with_server(() => {
    planner = planner_of_wet_town()
    spoil_wet_day_at_b(planner, spoiler)
    shown = planner.get(wet_day)
    expect shown.json_at("groups.0.factor") == "1.909091"
    expect shown.json_at("groups.0.absent") == `["b"]`
      and shown.int_at("groups.0.lenders.size") == 1

    estimate = planner.get(daily_s)
    expect estimate.int_at("daily_average") == 252
    expect scaling(estimate)[..2] == [`"daily" 1.000890 []`, `"daily" 1.909091 ["b"]`]
  })
}

test "a date in the running year has last year's groups and averages, and its own counts" {
  with_server(() => {
    planner = planner_of_wet_town()
    report_in_2026(planner)
    path = "/years/2026/bicycle/factors/2026-05-04"
    expect planner.get(path).body == `{"groups":[]}`
    shown = planner.get("{path}?factor_year=2025")
    expect shown.json_at("groups.0.factor") == "0.509166"
    expect shown.json_at("groups.0.lenders.0") == `{"site":"a","count":492,"yearly_average":252}`

    expect planner.get("/years/2026/bicycle/factors/2026-05-11?factor_year=2025").json_at("groups")
      == `[{"pattern":"commuter","factor":1.000000,"basis":"monthly","absent":["a","b"],"lenders":[]}]`
  })
}

test "a lender's date is the one in its own time zone" {
  with_server(() => {
    planner = planner_of_town()
    add_street(planner, "tokyo", "permanent", "Asia/Tokyo")
    post(planner, "tokyo", "2025-01-01T00:00:00+09:00", steady(365))
    post(planner, "tokyo", "2025-05-06T00:00:00+09:00", steady(1, level: 20))
    for (day, count, factor) in [("05", 252, "1.000868"), ("06", 492, "0.760013")] {
      shown = planner.get("/years/2025/bicycle/factors/2025-05-{day}")
      expect shown.text_at("groups.0.lenders.2.site") == "tokyo"
      expect shown.int_at("groups.0.lenders.2.count") == count
      expect shown.json_at("groups.0.factor") == factor
    }
  })
}

test "only planners see a date's factors, and only under its own year" {
  with_server(() => {
    planner = planner_of_wet_town()
    expect add_source(planner, "acme", "s").get(wet_day).status() == 401
    expect scenarios.anonymous().get(wet_day).status() == 401
    for path in ["2026-05-06", "2026-05-06?factor_year=2026", "2024-12-31", "2025-02-29"] {
      expect planner.get("/years/2025/bicycle/factors/{path}").status() == 404
    }

    expect planner.get("{wet_day}?factor_year=soon").status() == 400
  })
}

test "the accuracy report has the same trials with daily factors, and smaller errors" {
  with_server(() => {
    planner = planner_of_wet_town()
    path = "/years/2025/bicycle/accuracy"
    (monthly, daily) = (planner.get(path), planner.get("{path}?factors=daily"))
    expect planner.get("{path}?factors=monthly").body == monthly.body
    expect monthly.int_at("overall.trials") == 102 and daily.int_at("overall.trials") == 102
    expect monthly.json_at("overall.mean_percent") == "0.3"
    expect daily.json_at("overall.mean_percent") == "0.0"
    for query in [
      "factors=weekly", "factors=", "factors", "factors=Daily", "factors=daily&factors=weekly",
    ] {
      expect planner.get("{path}?{query}").status() == 400
    }
  })
}

test "a wet day makes a street look quiet by monthly factors, and not by daily ones" {
  with_server(() => {
    planner = planner_of_wet_town()
    path = "/years/2025/bicycle/estimates"
    monthly = planner.get("{path}/s")
    expect monthly.int_at("daily_average") == 235 and errors(monthly) == "18 1.5 6.9"
    expect monthly.json_at("days.1")
      == `{"date":"2025-05-06","count":132,"factor":1.000000,"posted_by":["planner:admin"]}`
    expect planner.get("{path}/s?factors=monthly").body == monthly.body
    expect planner.get("{path}?factors=monthly").body == planner.get(path).body

    daily = planner.get(daily_s)
    expect daily.int_at("daily_average") == 252 and errors(daily) == "18 0.1 0.4"
    expect scaling(daily) == List<Text>.filled_by(7, day => if day == 1 {
      `"daily" 1.930493 []`
    } else {
      `"daily" 1.000000 []`
    })

    first = planner.get("{path}?factors=daily&limit=2")
    expect first.json_at("estimates.0") == planner.get("{path}/a").body
    expect planner.get("{path}/a?factors=daily").body == planner.get("{path}/a").body
    expect planner.get("{path}?factors=daily&cursor={first.text_at("next")}").json_at("estimates.0")
      == daily.body
    for route in [path, "{path}/s"] { expect planner.get("{route}?factors=weekly").status() == 400 }
  })
}

test "a day with no lenders falls back to the monthly factor" {
  with_server(() => {
    planner = planner_of_wet_town()
    for id in ["a", "b"] { _ = mark(planner, "festival", "2025-05-06", id) }
    estimate = planner.get(daily_s)
    expect estimate.int_at("daily_average") == 233
    expect scaling(estimate)[..2] == [`"daily" 1.001761 []`, `"monthly" 0.863091 ["a","b"]`]
  })
}

test "growth that a street shares with its lenders cancels out, and no site lends to itself" {
  with_server(() => {
    planner = planner_of_wet_town()
    report_in_2026(planner)
    add_count_in_2026(planner)
    path = "/years/2026/bicycle/estimates"
    expect planner.get("{path}/t?factor_year=2025").int_at("daily_average") == 732
    count = planner.get(daily_t)
    expect count.int_at("daily_average") == 373
    expect scaling(count) == List<Text>.filled(7, `"daily" 0.509166 []`)

    own = planner.get("{path}/a?factor_year=2025&factors=daily")
    expect own.int_at("daily_average") == 249
    expect scaling(own) == List<Text>.filled(7, `"daily" 0.506173 ["a"]`)
    listed = planner.get("{path}?factor_year=2025&factors=daily")
    expect listed.json_at("estimates.0") == own.body and listed.json_at("estimates.2") == count.body

    refused = planner.get("{path}/t?factors=daily")
    expect refused.status() == 422 and refused.text_at("error") == "no_permanent_counters"
  })
}

test "lenders need 20 travelers in all, and aren't absent if they have fewer" {
  with_server(() => {
    planner = planner_of_wet_town()
    report_in_2026(planner)
    add_count_in_2026(planner)
    _ = mark(planner, "festival", "2026-05-05", "b")
    post(planner, "a", "2026-05-05", List.filled_by(24, hour => if hour % 6 == 5 { 0 } else { 1 }))
    expect scaling(planner.get(daily_t))[1] == `"daily" 12.600000 ["b"]`

    post(planner, "a", "2026-05-05", [0])
    expect scaling(planner.get(daily_t))[1] == `"monthly" 1.000000 ["b"]`
  })
}

test "a count that got no help shows the errors of monthly factors" {
  with_server(() => {
    planner = planner_of_wet_town()
    add_count_in_2026(planner)
    count = planner.get(daily_t)
    expect count.int_at("daily_average") == 732 and errors(count) == "18 1.5 6.9"
    expect scaling(count) == List<Text>.filled(7, `"monthly" 1.000000 ["a","b"]`)
    expect count.json_at("errors")
      == planner.get("/years/2026/bicycle/estimates/t?factor_year=2025").json_at("errors")

    // The wet day and the fine one were Tuesdays, so that's the day that needs help.
    post(planner, "a", "2026-05-04", steady(1, level: 20))
    expect errors(planner.get(daily_t)) == "18 1.5 6.9"
    post(planner, "a", "2026-05-05", steady(1, level: 20))
    expect errors(planner.get(daily_t)) == "18 0.1 0.4"
  })
}
