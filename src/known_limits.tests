// Answers that could surprise a planner, and that stay as they are. README.md lists them as limits.
import server/scenarios { TestClient }
import ./scenes { add_street, mark, send, site_json, with_server }
import ./steady_town {
  add_count, changed, estimate_of, in_may, monday, outcome, planner_of_town, planner_with_week,
  steady,
}

with scenarios

fn is_poor_fit(planner: TestClient) -> Bool {
  estimate_of(planner, "s").json_at("poor_fit") == "true"
}

fn has_no_factors(planner: TestClient, id: Str) -> Bool {
  reply = planner.get("/years/2025/bicycle/estimates/{id}")
  reply.status() == 422 and reply.text_at("error") == "no_permanent_counters"
}

test "a mark can let in a dead counter's zeros on the day beside it" {
  with_server(() => {
    planner = planner_with_week(changed(steady(7), in_may(7, 15), [0; 24]))
    expect outcome(planner) == "252 7:stuck 8:stuck"
    _ = mark(planner, "festival", "2025-05-08", "s")
    expect outcome(planner) == "236 7:157 8:festival"
  })
}

test "a stuck spell of five hours gets in" {
  with_server(() => {
    planner = planner_with_week(changed(steady(7), in_may(7, 10), [150; 5]))
    expect outcome(planner) == "352 7:950" and is_poor_fit(planner)
  })
}

test "the stuck quarters that share an hour with real traffic get in" {
  working = List.filled_by(7 * 96, quarter => [1, 2, 3, 4, 2, 2, 3, 4][quarter % 8])
  quarters = changed(working, 4 * in_may(7, 23) + 1, [60; 63])
  with_server(() => {
    planner = planner_of_town()
    add_street(planner, "s", "short")
    expect send(planner, "s", monday, quarters, minutes: 15).int_at("added") == 168

    // The six usable days have a mean of 280.5.
    expect outcome(planner) == "281 7:423 8:stuck"
  })
}

test "two stray counts hide a counter that's dead all week" {
  var week = List.filled(7 * 24, 0)
  for day in [7, 10] { week[in_may(day, 12)] = 1 }
  with_server(() => {
    planner = planner_with_week(week)
    expect outcome(planner) == "0 5:0 6:0 7:1 8:0 9:0 10:1 11:0" and is_poor_fit(planner)
  })
}

test "zeros at the start of a count pass for traffic" {
  with_server(() => {
    planner = planner_with_week(changed(steady(7), 0, [0; 9]))
    expect outcome(planner) == "239 5:158" and not is_poor_fit(planner)
  })
}

test "a stuck day gets in if the rest of its run is removed while it's marked" {
  with_server(() => {
    planner = planner_with_week(changed(steady(7), in_may(7, 19), [150; 20]))
    id = mark(planner, "festival", "2025-05-07", "s")
    expect planner.delete("/sites/s/counts/bicycle/2025-05-08").status() == 204
    marked = estimate_of(planner, "s")
    expect marked.int_at("daily_average") == 252 and marked.int_at("days.size") == 5

    expect planner.delete("/marks/{id}").status() == 204
    unmarked = estimate_of(planner, "s")
    expect unmarked.int_at("daily_average") == 368 and unmarked.int_at("days.size") == 6
    expect unmarked.json_at("left_out") == "[]"
  })
}

test "near New Year, errors come from five weeks at each site" {
  with_server(() => {
    planner = planner_of_town()
    for (id, first) in [("january", "2025-01-01"), ("december", "2025-12-25")] {
      add_count(planner, id, first, steady(7))
      shown = estimate_of(planner, id)
      expect shown.int_at("daily_average") == 252 and shown.int_at("errors.trials") == 10
    }
  })
}

test "marking all of a month's Sundays for the city leaves the year with no factors" {
  with_server(() => {
    planner = planner_with_week(steady(7))
    ids = ["06", "13", "20", "27"].map(day => mark(planner, "festival", "2025-07-{day}"))
    expect has_no_factors(planner, "s") and has_no_factors(planner, "a")
    report = planner.get("/years/2025/bicycle/groups")
    expect report.json_at("groups") == "[]"
    expect report.json_at("ungrouped")
      == `[{"site":"a","months_with_gaps":[7]},{"site":"b","months_with_gaps":[7]}]`

    expect planner.delete("/marks/{ids[3]}").status() == 204
    shown = estimate_of(planner, "s")
    expect shown.int_at("daily_average") == 252 and shown.int_at("errors.trials") == 18
  })
}

fn set_kind(planner: TestClient, id: Str, kind: Str) {
  expect planner.put("/sites/{id}", site_json(kind, "UTC", ["north"])).status() == 200
}

test "a counter that's made short lends nothing to past years, until it's permanent again" {
  with_server(() => {
    planner = planner_with_week(steady(7))
    for id in ["a", "b"] { set_kind(planner, id, "short") }
    expect has_no_factors(planner, "s")

    set_kind(planner, "a", "permanent")
    shown = estimate_of(planner, "s")
    expect shown.int_at("daily_average") == 252
    expect shown.json_at("poor_fit") == "false" and shown.json_at("errors") == "null"
  })
}
