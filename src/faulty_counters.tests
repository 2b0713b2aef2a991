// What a planner is told about a week's count in which the counter went wrong.
import server/scenarios { TestClient }
import ./scenes { add_street, admin, mark, post, with_server }

with scenarios

// These come to 252 a day.
fn steady(days: Size) -> List<Int> { List.filled_by(days * 24, hour => 10 + hour % 2) }

// The week begins on Monday, May 4, and `day` is a day of May.
fn changed(take week: List<Int>, day: Int, hour: Int, counts: [Int]) -> List<Int> {
  for index, count in counts { week[(day - 4) * 24 + hour + index] = count }
  week
}

// Elm Street has this week, in a city where every factor is 1.
fn planner_with(week: [Int]) -> TestClient {
  planner = admin()
  add_street(planner, "bridge", "permanent")
  post(planner, "bridge", "2026-01-01", steady(365))
  add_street(planner, "elm", "short")
  post(planner, "elm", "2026-05-04", week)
  planner
}

// The estimate, then each usable day that isn't at 252, and then each day that's left out.
fn outcome(planner: TestClient) -> Text {
  reply = planner.get("/years/2026/bicycle/estimates/elm")
  expect reply.int_at("days.size") + reply.int_at("left_out.size") == 7
  var parts: List<Text> = [reply.json_at("daily_average")]
  for (list, field) in [("days", "count"), ("left_out", "reason")] {
    for index in 0..reply.int_at("{list}.size") {
      day = reply.text_at("{list}.{index}.date").trim_prefix("2026-05-").trim_prefix("0")
      value = reply.text_at("{list}.{index}.{field}")
      if value != "252" { parts.push("{day}:{value}") }
    }
  }

  parts.join(" ")
}

test "marking the day on which a counter came unstuck doesn't let the evening before in" {
  with_server(() => {
    planner = planner_with(changed(steady(7), 6, 19, [150; 20]))
    id = mark(planner, "festival", "2026-05-07", "elm")
    expect outcome(planner) == "252 6:stuck 7:festival"
    expect planner.delete("/marks/{id}").status() == 204
    expect outcome(planner) == "252 6:stuck 7:stuck"
  })
}

test "a run that begins on a marked day spoils the next one, if it's long enough" {
  (from, length, expected) =
    each((19, 6, "252 7:festival 8:stuck"), (20, 5, "275 8:392 7:festival"))
  with_server(() => {
    planner = planner_with(changed(steady(7), 7, from, List.filled(length, 150)))
    _ = mark(planner, "festival", "2026-05-07", "elm")
    expect outcome(planner) == expected
  })
}

test "the empty hours on either side of a closure are real" {
  with_server(() => {
    planner = planner_with(changed(steady(7), 6, 22, [0; 28]))
    _ = mark(planner, "closure", "2026-05-07", "elm")
    expect outcome(planner) == "245 6:231 8:231 7:closure"
  })
}

test "one wild hour of 200 or more costs only its own day" {
  (count, expected) = each((9999, "252 6:spike"), (200, "252 6:spike"), (199, "279 6:441"))
  with_server(() => {
    expect outcome(planner_with(changed(steady(7), 6, 2, [count]))) == expected
  })
}

test "five wild hours are spikes, and six vouch for each other" {
  (length, expected) = each((5, "252 6:spike 7:spike"), (6, "1017 6:2032 7:3824"))
  burst = List.filled_by(length, hour => 900 + hour)
  with_server(() => {
    expect outcome(planner_with(changed(steady(7), 6, 22, burst))) == expected
  })
}

test "five nearby hours of exactly a tenth vouch for a busy one" {
  (friday, expected) =
    each((20, "286 4:262 5:262 6:452 7:262 8:262"), (19, "259 4:262 5:262 7:262 8:261 6:spike"))
  var week = changed(steady(7), 6, 2, [200])
  for day in 4..=7 { week = changed(week, day, 8, [20]) }
  with_server(() => {
    expect outcome(planner_with(changed(week, 8, 8, [friday]))) == expected
  })
}

test "one wild hour doesn't make a quiet street's zeros look stuck" {
  quiet = List.filled_by(7 * 24, hour => if hour % 24 is 7 | 8 | 12 | 17 | 18 { 5 } else { 0 })
  with_server(() => {
    expect outcome(planner_with(changed(quiet, 6, 2, [9999])))
      == "25 4:25 5:25 7:25 8:25 9:25 10:25 6:spike"
  })
}
