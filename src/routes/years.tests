import server/scenarios { TestClient }
import /src/method/town { on }
import /src/model/site { Mode }
import /src/scenes {
  add_permanent, add_street, add_two_way_street, admin, mark, post, post_traffic, with_server,
}
import /src/steady_town { changed, steady }

with scenarios

fn post_both_ways(client: TestClient, id: Str, start: Str, counts: [Int], mode: Mode = :bicycle) {
  for direction in ["north", "south"] { post(client, id, start, counts, direction, mode) }
}

test "the days when the clocks change are whole with 23 and 25 hours" {
  with_server(() => {
    planner = admin()
    add_two_way_street(planner, "elm")
    post_both_ways(planner, "elm", "2026-03-29T00:00:00+01:00", steady(1)[..23])
    post_both_ways(planner, "elm", "2026-10-25T00:00:00+02:00", steady(1))
    days = planner.get("/years/2026/bicycle/days/elm")
    expect days.json_at("usable") == `[{"date":"2026-03-29","count":482}]`
    expect days.json_at("left_out") == `[{"date":"2026-10-25","reason":"missing_hours"}]`
  })
}

test "a counter that sticks over New Year spoils a day of each year" {
  with_server(() => {
    planner = admin()
    add_two_way_street(planner, "elm")
    hours = changed(steady(2), 21, [40; 6])
    post_both_ways(planner, "elm", "2025-12-31T00:00:00+01:00", hours, :vehicle)
    expect planner.get("/years/2025/vehicle/days/elm").json_at("left_out")
      == `[{"date":"2025-12-31","reason":"stuck"}]`
    expect planner.get("/years/2026/vehicle/days/elm").json_at("left_out")
      == `[{"date":"2026-01-01","reason":"stuck"}]`
  })
}

test "a site's mark applies there, and the city's everywhere" {
  with_server(() => {
    planner = admin()
    for id in ["elm", "oak"] {
      add_two_way_street(planner, id)
      post_both_ways(planner, id, "2026-05-04T00:00:00+02:00", steady(3))
    }

    _ = mark(planner, "closure", "2026-05-04", "elm")
    _ = planner.post("/marks", `{"reason":"festival","from":"2026-05-06","through":"2029-01-01"}`)
    expect planner.get("/years/2026/bicycle/days/elm").int_at("usable.size") == 1
    expect planner.get("/years/2026/bicycle/days/oak").json_at("left_out")
      == `[{"date":"2026-05-06","reason":"festival"}]`
  })
}

test "only permanent counters with a whole year of that mode are grouped" {
  with_server(() => {
    planner = admin()
    add_permanent(planner, "bridge", :commuter, 10)
    add_permanent(planner, "lake", :leisure, 10)
    add_permanent(planner, "ring-road", :commuter, 10, :vehicle)
    add_street(planner, "new", "permanent")
    post_traffic(planner, "new", :commuter, 10, on(2, 26).through(on(12, 31)))
    add_street(planner, "elm", "short")
    post_traffic(planner, "elm", :commuter, 10, town.whole_year())

    shown = planner.get("/years/2026/bicycle/groups")
    expect shown.int_at("groups.size") == 2 and shown.text_at("groups.1.pattern") == "leisure"
    expect shown.int_at("groups.0.members.size") == 1
      and shown.text_at("groups.0.members.0.site") == "bridge"
    expect shown.json_at("ungrouped.0") == `{"site":"new","months_with_gaps":[1,2]}`
    expect shown.text_at("ungrouped.1.site") == "ring-road"

    // A Sunday in July has 15 units.
    expect shown.json_at("groups.1.factors.6.6")
      == (town.true_average(:leisure, 1) / 28.0 / 15.0).to_fixed(6)
  })
}

test "a festival's crowds change the factors until it's marked" {
  with_server(() => {
    planner = admin()
    add_permanent(planner, "lake", :leisure, 10)
    factors = planner.get("/years/2026/bicycle/groups").json_at("groups.0.factors")

    post_traffic(planner, "lake", :leisure, 900, [on(6, 20), on(6, 21)])
    expect planner.get("/years/2026/bicycle/groups").json_at("groups.0.factors") != factors
    _ = planner.post("/marks", `{"reason":"festival","from":"2026-06-20","through":"2026-06-21"}`)
    expect planner.get("/years/2026/bicycle/groups").json_at("groups.0.factors") == factors
  })
}

test "a closure that began in the autumn before shapes none of the year's factors" {
  with_server(() => {
    planner = admin()
    add_permanent(planner, "lake", :leisure, 10)
    factors = planner.get("/years/2026/bicycle/groups").json_at("groups.0.factors")

    post_traffic(planner, "lake", :leisure, 1, on(1, 1).through(on(1, 10)))
    expect planner.get("/years/2026/bicycle/groups").json_at("groups.0.factors") != factors
    _ = planner.post(
      "/marks",
      `{"reason":"closure","from":"2025-10-01","through":"2026-01-10","site":"lake"}`,
    )
    expect planner.get("/years/2026/bicycle/groups").json_at("groups.0.factors") == factors
  })
}

test "a wild hour at a permanent counter changes neither the factors nor its own average" {
  mode = each(Mode.all)
  reports = "/years/2026/{mode.name}"
  with_server(() => {
    planner = admin()
    add_permanent(planner, "lake", :leisure, 10, mode)
    factors = planner.get("{reports}/groups").json_at("groups.0.factors")
    average = planner.get("{reports}/estimates/lake").int_at("daily_average")

    post(planner, "lake", "2026-06-20T02:00:00Z", [9999], mode: mode)
    expect planner.get("{reports}/groups").json_at("groups.0.factors") == factors
    measured = planner.get("{reports}/estimates/lake")
    expect measured.int_at("daily_average") == average
    expect measured.json_at("left_out") == `[{"date":"2026-06-20","reason":"spike"}]`
    stored = planner.get("/sites/lake/counts/{mode.name}?from=2026-06-20&through=2026-06-20")
    expect stored.int_at("days.0.hours.north.2") == 9999
  })
}
