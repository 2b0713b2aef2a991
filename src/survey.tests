import ./method/town { on }
import ./model/counts { Count, CountedDay }
import ./steady_town { date }

fn put_day(edit state: State, site_id: Str, mode: Mode, on_date: Date, count: fn(Int) -> Int) {
  hours = List<Count?>.filled_by(24, hour => Count.of(count(hour)))
  state.days.put(day_key(site_id, mode, on_date), CountedDay { directions: [hours] })
}

// Elm Street's bicycles were counted on the first and last days of 2026, and the days next to it.
fn days_left_by_mark(from: Str, through: Str) -> Text {
  var state = State {}
  for day in ["2025-12-31", "2026-01-01", "2026-12-31", "2027-01-01"] {
    put_day(edit state, "elm", :bicycle, date(day), hour => 10 + hour % 2)
  }

  state.marks.put("1", Mark { reason: :closure, from: date(from), through: date(through) })
  Survey(state, :bicycle, 2026).sample("elm").days.map(day => "{day.date}").join(" ")
}

test days_left_by_mark {
  "2025-10-01", "2025-12-31" => "2026-01-01 2026-12-31"
  "2025-10-01", "2026-01-01" => "2026-12-31"
  "2026-12-31", "2027-04-01" => "2026-01-01"
  "2027-01-01", "2027-04-01" => "2026-01-01 2026-12-31"
  "1970-01-01", "9999-12-31" => ""
}

test "a closure just outside the year doesn't make a night inside it look stuck" {
  (closed, open) = each((date("2025-12-31"), on(1, 1)), (date("2027-01-01"), on(12, 31)))
  var state = State {}
  put_day(edit state, "elm", :bicycle, closed, _ => 0)
  put_day(edit state, "elm", :bicycle, open, hour => if hour is 1..=22 { 50 + hour } else { 0 })
  expect Survey(state, :bicycle, 2026).sample("elm").days.is_empty()

  state.marks.put("1", Mark { reason: :closure, from: closed, through: closed })
  expect Survey(state, :bicycle, 2026).sample("elm").days.size == 1
}

test "a run is followed across a gap for a week outside the year, and no further" {
  (outside, inside, is_seen) = each(
    (date("2025-12-24"), on(1, 1), false),
    (date("2025-12-25"), on(1, 1), true),
    (date("2027-01-07"), on(12, 31), true),
    (date("2027-01-08"), on(12, 31), false),
  )
  var state = State {}
  for day in [outside, inside] {
    put_day(edit state, "elm", :bicycle, day, hour => if hour is 3..=20 { hour } else { 40 })
  }

  expect Survey(state, :bicycle, 2026).sample("elm").days.is_empty() == is_seen
}

fn years_searching(day: Str) -> List<Year> { years_that_search(date(day)) }

test years_searching {
  "2026-01-07" => [2025, 2026]
  "2026-01-08" => [2026]
  "2026-12-24" => [2026]
  "2026-12-25" => [2026, 2027]
  "1970-01-01" => [1970]
}
