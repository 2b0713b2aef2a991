// A made-up town for the tests. Its traffic follows exact patterns, so the right answers are known.
import time { Date }
import /src/model/site { Mode }
import ./profile { Profile, Sample }
import ./screening { UsableDay }
import ./shape { Pattern }

pub fn on(month: Int, day: Int) -> Date { Date.of(2026, month, day) else panic("that's a date") }

pub fn whole_year() -> List<Date> { on(1, 1).through(on(12, 31)) }

// Commuters ride 2 units in each hour of a weekday and 6 in the rush, and half that at weekends.
// People at leisure ride 1, or 3 at midday, and three times that at weekends. Both ride more from
// April to September: commuters twice as much, and the others five times.
pub fn units(pattern: Pattern, date: Date, hour: Int) -> Int {
  (is_weekend, is_summer) = (date.weekday() > 5, 4 <= date.month <= 9)
  match pattern {
    :commuter => (if hour is 7 | 8 { 3 } else { 1 }) * (if is_weekend { 1 } else { 2 })
      * (if is_summer { 2 } else { 1 })
    :leisure => (if hour is 11 | 12 { 3 } else { 1 }) * (if is_weekend { 3 } else { 1 })
      * (if is_summer { 5 } else { 1 })
  }
}

pub fn sample(
  site_id: Str,
  pattern: Pattern,
  size: Int,
  dates: [Date],
  mode: Mode = :bicycle,
) -> Sample {
  days = dates.map(date => UsableDay {
    date,
    total: size * 28 * units(pattern, date, 0),
    morning: size * 2 * units(pattern, date, 7),
    midday: size * 2 * units(pattern, date, 11),
    posted_by: ["source:{site_id}"],
  })

  Sample { site_id, mode, days }
}

pub fn profile_of(counted: Sample) -> Frozen<Profile> {
  Frozen.of(Profile.of(counted, 2026) else panic("it has every kind of day"))
}

pub fn permanent(
  site_id: Str,
  pattern: Pattern,
  size: Int,
  mode: Mode = :bicycle,
) -> Frozen<Profile> {
  profile_of(sample(site_id, pattern, size, whole_year(), mode))
}

// The plain mean of all 365 days.
pub fn true_average(pattern: Pattern, size: Int) -> F64 {
  F64(whole_year().sum(date => size * 28 * units(pattern, date, 0))) / 365.0
}

pub fn is_near(a: F64, b: F64) -> Bool { (a - b).abs() < 0.001 }
