import time { Date }
import server/scenarios { Reply, TestClient }
import /src/method/shape { Pattern }
import /src/method/town { on, true_average }
import /src/scenes {
  add_permanent, add_source, add_street, admin, mark, post, post_traffic, site_json, with_server,
}
import /src/steady_town { steady }

with scenarios

const elm = "/years/2026/bicycle/estimates/elm"

// Elm Street is a leisure route, which a contractor counted for a week in May.
fn planner_with_count() -> TestClient {
  planner = admin()
  add_street(planner, "elm", "short")
  post_traffic(add_source(planner, "acme", "elm"), "elm", :leisure, 3, on(5, 4).through(on(5, 10)))
  planner
}

fn is_true_average(reply: Reply, pattern: Pattern, size: Int) -> Bool {
  F64(reply.int_at("daily_average")) == true_average(pattern, size).round()
}

test "an estimate names the counts and factors that give it" {
  with_server(() => {
    planner = planner_with_count()
    add_permanent(planner, "bridge", :commuter, 10)
    add_permanent(planner, "lake", :leisure, 10)
    shown = planner.get(elm)
    expect is_true_average(shown, :leisure, 3) and shown.text_at("method") == "expanded"
    expect shown.json_at("group.sites") == `["lake"]`
      and shown.text_at("group.pattern") == "leisure"
    expect shown.int_at("days.size") == 7 and shown.int_at("days.0.count") == 3 * 28 * 5
    expect shown.json_at("days.0.posted_by") == `["source:acme"]`

    published = planner.get("/years/2026/bicycle/groups")
    var total = 0.0
    for day in 0..7 {
      factor = shown.json_at("days.{day}.factor")
      expect factor == published.json_at("groups.1.factors.4.{day}")
      total += F64(shown.int_at("days.{day}.count")) * (factor.to_float() else panic("a number"))
    }

    expect F64(shown.int_at("daily_average")) == (total / 7.0).round()

    lake = planner.get("/years/2026/bicycle/estimates/lake")
    expect is_true_average(lake, :leisure, 10) and lake.text_at("method") == "measured"
    expect lake.int_at("days.size") == 365 and lake.json_at("group") == "null"
  })
}

test "missing, stuck and marked days leave the estimate where it was, and are named" {
  with_server(() => {
    planner = planner_with_count()
    add_permanent(planner, "lake", :leisure, 10)
    post(planner, "elm", "2026-05-11", [1, 2, 3])
    post(planner, "elm", "2026-05-05T10:00:00Z", [999; 6])
    post_traffic(planner, "elm", :leisure, 500, [on(5, 9)])
    _ = mark(planner, "festival", "2026-05-09")

    shown = planner.get(elm)
    expect is_true_average(shown, :leisure, 3) and shown.int_at("days.size") == 5
    reasons = List.filled_by(3, i => shown.text_at("left_out.{i}.reason"))
    expect reasons == ["stuck", "festival", "missing_hours"]
  })
}

test "a counter that's dead from one evening until after the morning rush isn't an empty street" {
  with_server(() => {
    planner = planner_with_count()
    add_permanent(planner, "lake", :leisure, 10)
    post(planner, "elm", "2026-05-05T18:00:00Z", [0; 15])

    shown = planner.get(elm)
    expect is_true_average(shown, :leisure, 3)
    expect shown.json_at("left_out")
      == `[{"date":"2026-05-05","reason":"stuck"},{"date":"2026-05-06","reason":"stuck"}]`
  })
}

test "a count gets no estimate from the other mode's counters" {
  with_server(() => {
    planner = planner_with_count()
    add_permanent(planner, "ring-road", :leisure, 10, :vehicle)
    refused = planner.get(elm)
    expect refused.status() == 422 and refused.text_at("error") == "no_permanent_counters"
    expect planner.get("/years/2026/vehicle/estimates/elm").text_at("error") == "no_usable_days"
    expect planner.get("/years/2026/bicycle/estimates/oak").status() == 404
  })
}

test "a count that can't show its pattern is told which hours it lacks" {
  with_server(() => {
    planner = admin()
    add_permanent(planner, "lake", :leisure, 10)
    add_street(planner, "elm", "short")
    afternoons = List.filled_by(24, hour => if hour is 14..=17 { 3 } else { 0 })
    post(planner, "elm", "2026-05-04", afternoons)
    refused = planner.get(elm)
    expect refused.text_at("error") == "pattern_unknown"
    expect refused.contains("07:00-09:00 or 11:00-13:00") and refused.contains("a weekend day")

    // Either a weekday's midday or a Saturday's afternoon is enough.
    (date, from) = each(("05-05", 12), ("05-09", 14))
    more = List.filled_by(24, hour => if from <= hour < from + 4 { 3 } else { 0 })
    post(planner, "elm", "2026-{date}", more)
    expect planner.get(elm).int_at("days.size") == 2
  })
}

test "this year's count can borrow last year's factors" {
  with_server(() => {
    planner = planner_with_count()
    add_permanent(planner, "lake", :leisure, 10)
    february = Date { year: 2027, month: 2, day: 1 }
    post_traffic(planner, "elm", :leisure, 6, february.through(february.with_day(7)))
    path = "/years/2027/bicycle/estimates/elm"
    expect planner.get(path).text_at("error") == "no_permanent_counters"
    shown = planner.get("{path}?factor_year=2026")
    expect is_true_average(shown, :leisure, 6) and shown.int_at("group.year") == 2026
  })
}

test "the list borrows an earlier or a later year's factors too" {
  with_server(() => {
    planner = planner_with_count()
    add_permanent(planner, "lake", :leisure, 10)
    for year in [2025, 2027] {
      february = Date.of(year, 2, 1) else panic("that's a date")
      post_traffic(planner, "elm", :leisure, 6, february.through(february.with_day(7)))
      path = "/years/{year}/bicycle/estimates"
      expect planner.get(path).json_at("unestimated")
        == `[{"site":"elm","reason":"no_permanent_counters"}]`
      listed = planner.get("{path}?factor_year=2026")
      expect listed.int_at("estimates.0.year") == year
        and listed.int_at("estimates.0.group.year") == 2026
      expect listed.json_at("estimates.0") == planner.get("{path}/elm?factor_year=2026").body
    }
  })
}

test "the list has each counted site's estimate, or why it has none" {
  with_server(() => {
    planner = planner_with_count()
    add_permanent(planner, "lake", :leisure, 10)
    add_street(planner, "new", "permanent")
    post_traffic(planner, "new", :leisure, 2, on(11, 1).through(on(12, 31)))
    add_street(planner, "oak", "short")
    post_traffic(planner, "oak", :leisure, 2, [on(5, 9)])
    add_street(planner, "uncounted", "short")

    first = planner.get("/years/2026/bicycle/estimates?limit=2")
    expect first.int_at("estimates.size") == 2
      and first.json_at("estimates.0") == planner.get(elm).body
    rest = planner.get("/years/2026/bicycle/estimates?cursor={first.text_at("next")}")
    expect rest.int_at("estimates.size") == 1 and rest.text_at("estimates.0.method") == "expanded"
    expect rest.json_at("unestimated") == `[{"site":"oak","reason":"pattern_unknown"}]`
  })
}

test "the list names a site whose every day was left out" {
  with_server(() => {
    planner = planner_with_count()
    _ = planner.post("/marks", `{"reason":"closure","from":"2026-05-01","through":"2026-05-31"}`)
    expect planner.get("/years/2026/bicycle/estimates").json_at("unestimated")
      == `[{"site":"elm","reason":"no_usable_days"}]`
  })
}

test "an estimate's errors come from its group's sites, and are null until there's one to test on" {
  with_server(() => {
    planner = planner_with_count()
    add_permanent(planner, "lake", :leisure, 40)
    expect planner.get(elm).json_at("errors") == "null"
    expect planner.get("/years/2026/bicycle/accuracy").json_at("overall") == "null"

    add_permanent(planner, "park", :leisure, 30)
    add_permanent(planner, "bridge", :commuter, 10)
    shown = planner.get(elm)
    expect shown.json_at("errors.tested_on") == `["lake","park"]`
    expect shown.int_at("errors.trials") == 18 and shown.json_at("errors.mean_percent") == "0.0"

    // The bridge has no other commuter site to borrow from, so it has no trials.
    measured = planner.get("/years/2026/bicycle/accuracy")
    expect measured.int_at("overall.trials") == 2 * 51
      and measured.int_at("by_month.1.trials") == 2 * 4
    expect measured.json_at("by_site.1.errors.p90_percent") == "0.0"
    expect measured.json_at("by_site.0.errors") == "null"
  })
}

test "errors are those of the group that scaled the count, in the year that it borrowed from" {
  with_server(() => {
    planner = admin()
    for id in ["bridge", "station"] { add_permanent(planner, id, :commuter, 10) }
    for id in ["lake", "park"] { add_permanent(planner, id, :leisure, 10) }

    // Its weekends are a little busier. That would put a permanent site with the leisure ones, but
    // it's nearer to the commuters.
    add_street(planner, "elm", "short")
    week = List.filled_by(7 * 24, hour => hour % 2 + if hour < 5 * 24 { 20 } else { 22 })
    post(planner, "elm", "2025-05-05", week)

    path = "/years/2025/bicycle/estimates/elm?factor_year=2026"
    unlike = planner.get(path)
    expect unlike.json_at("group.sites") == `["bridge","station"]`
    expect unlike.json_at("poor_fit") == "true" and unlike.json_at("errors") == "null"

    // It fits them once they have no morning rush either.
    for id in ["bridge", "station"] { post(planner, id, "2026-01-01", steady(365)) }
    shown = planner.get(path)
    expect shown.json_at("group.sites") == `["bridge","station"]`
    expect shown.json_at("errors.tested_on") == `["bridge","station"]`
  })
}

test "a site that counts just one mode is in that mode's list alone" {
  with_server(() => {
    planner = admin()
    (counted, other) = each((Mode.bicycle, Mode.vehicle), (Mode.vehicle, Mode.bicycle))
    _ = planner.put("/sites/lake", site_json("permanent", "UTC", ["north"], [counted]))
    post_traffic(planner, "lake", :leisure, 10, town.whole_year(), counted)
    expect planner.get("/years/2026/{counted.name}/estimates").text_at("estimates.0.site") == "lake"
    expect planner.get("/years/2026/{other.name}/estimates").int_at("estimates.size") == 0
  })
}

test "only planners see an estimate" {
  with_server(() => {
    planner = planner_with_count()
    add_permanent(planner, "lake", :leisure, 10)
    expect planner.get(elm).status() == 200 and scenarios.anonymous().get(elm).status() == 401
    expect add_source(planner, "acme", "elm").get(elm).status() == 401
  })
}
