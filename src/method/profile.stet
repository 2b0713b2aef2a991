// A permanent counter's year: its daily average, and how each kind of day compares with that.
import time { Date }
import /src/model/site { Mode }
import ./screening { UsableDay }
import ./shape { Shape }

// One counter's usable days in one year, in order.
pub data Sample { site_id: Text, mode: Mode, days: List<UsableDay> }

// A kind of day is one day of the week in one month, such as a Tuesday in May.
pub const day_kinds = 12 * 7
pub type DayKind = Int where 0 <= it < day_kinds

pub fn kind_of(date: Date) -> DayKind {
  claim result / 7 + 1 == date.month and result % 7 + 1 == date.weekday()

  (date.month - 1) * 7 + date.weekday() - 1
}

// The months, from 1 to 12, in which some day of the week has no counted traffic.
pub fn Sample.months_with_gaps(self) -> List<Int> {
  var has_traffic = [false; day_kinds]
  for day in @days {
    if day.total > 0 { has_traffic[kind_of(day.date)] = true }
  }

  var months = List<Int>()
  for month in 0..12 {
    if has_traffic[month * 7..month * 7 + 7].has(false) { months.push(month + 1) }
  }

  months
}

pub type Profile {
  pub readonly sample: Sample,
  pub readonly shape: Shape,
  pub readonly daily_average: F64,
  pub readonly levels: [F64; day_kinds],  // each kind's average, over `daily_average`

  // How many of the year's days each usable day of a kind stands for.
  pub readonly weights: [F64; day_kinds],
  pub readonly days_in_year: Int,
}

// Returns none unless traffic was counted on every kind of day. A day that's missing is then taken
// to be like the others of its kind, so a gap in summer doesn't drag the average toward winter.
pub fn Profile.of(take sample: Sample, year: time.Year) -> Profile? {
  var totals = [0; day_kinds], counted = [0; day_kinds], in_calendar = [0; day_kinds]
  for day in sample.days {
    totals[kind_of(day.date)] += day.total
    counted[kind_of(day.date)] += 1
  }

  if totals.has(0) { return none }
  calendar = Date { year, month: 1, day: 1 }.through(Date { year, month: 12, day: 31 })
  for date in calendar { in_calendar[kind_of(date)] += 1 }

  var weights = [0.0; day_kinds], levels = [0.0; day_kinds], year_total = 0.0
  for kind in 0..day_kinds {
    weights[kind] = F64(in_calendar[kind]) / F64(counted[kind])
    year_total += F64(totals[kind]) * weights[kind]
  }

  daily_average = year_total / F64(calendar.size)
  for kind in 0..day_kinds {
    levels[kind] = F64(totals[kind]) / F64(counted[kind]) / daily_average
  }

  Profile {
    shape: Shape.of(sample.days),
    sample,
    daily_average,
    levels,
    weights,
    days_in_year: calendar.size,
  }
}
