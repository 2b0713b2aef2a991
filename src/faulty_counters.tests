// What a planner is told about a week's count in which the counter went wrong.
import server/scenarios
import ./scenes { mark, with_server }
import ./steady_town { changed, in_may, outcome, planner_with_week, steady }

with scenarios

test "marking the day on which a counter came unstuck doesn't let the evening before in" {
  with_server(() => {
    planner = planner_with_week(changed(steady(7), in_may(7, 19), [150; 20]))
    id = mark(planner, "festival", "2025-05-08", "s")
    expect outcome(planner) == "252 7:stuck 8:festival"
    expect planner.delete("/marks/{id}").status() == 204
    expect outcome(planner) == "252 7:stuck 8:stuck"
  })
}

test "a run that begins on a marked day spoils the next one, if it's long enough" {
  (from, length, expected) =
    each((19, 6, "252 8:festival 9:stuck"), (20, 5, "275 9:392 8:festival"))
  with_server(() => {
    planner = planner_with_week(changed(steady(7), in_may(8, from), List.filled(length, 150)))
    _ = mark(planner, "festival", "2025-05-08", "s")
    expect outcome(planner) == expected
  })
}

test "the empty hours on either side of a closure are real" {
  with_server(() => {
    planner = planner_with_week(changed(steady(7), in_may(7, 22), [0; 28]))
    _ = mark(planner, "closure", "2025-05-08", "s")
    expect outcome(planner) == "245 7:231 9:231 8:closure"
  })
}

test "one wild hour of 200 or more costs only its own day" {
  (count, expected) = each((9999, "252 7:spike"), (200, "252 7:spike"), (199, "279 7:441"))
  with_server(() => {
    expect outcome(planner_with_week(changed(steady(7), in_may(7, 2), [count]))) == expected
  })
}

test "five wild hours are spikes, and six vouch for each other" {
  (length, expected) = each((5, "252 7:spike 8:spike"), (6, "1017 7:2032 8:3824"))
  burst = List.filled_by(length, hour => 900 + hour)
  with_server(() => {
    expect outcome(planner_with_week(changed(steady(7), in_may(7, 22), burst))) == expected
  })
}

test "five nearby hours of exactly a tenth vouch for a busy one" {
  (friday, expected) =
    each((20, "286 5:262 6:262 7:452 8:262 9:262"), (19, "259 5:262 6:262 8:262 9:261 7:spike"))
  var week = changed(steady(7), in_may(7, 2), [200])
  for day in 5..=8 { week = changed(week, in_may(day, 8), [20]) }
  with_server(() => {
    expect outcome(planner_with_week(changed(week, in_may(9, 8), [friday]))) == expected
  })
}

test "one wild hour doesn't make a quiet street's zeros look stuck" {
  quiet = List.filled_by(7 * 24, hour => if hour % 24 is 7 | 8 | 12 | 17 | 18 { 5 } else { 0 })
  with_server(() => {
    expect outcome(planner_with_week(changed(quiet, in_may(7, 2), [9999])))
      == "25 5:25 6:25 8:25 9:25 10:25 11:25 7:spike"
  })
}
