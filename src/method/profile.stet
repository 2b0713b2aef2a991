// A permanent counter's year: its daily average, and how each kind of day compares with that.
import time { Date }
import /src/model/site { Mode }
import ./screening { UsableDay }
import ./shape { Shape }

// One counter's usable days in one year, in order.
pub data Sample { site_id: Text, mode: Mode, days: List<UsableDay> }

// A kind of day is one day of the week in one month, such as a Tuesday in May.
pub const day_kinds = 12 * 7
pub type DayKind = Int where 0 <= it < day_kinds

pub fn kind_of(date: Date) -> DayKind {
  claim result / 7 + 1 == date.month and result % 7 + 1 == date.weekday()

  (date.month - 1) * 7 + date.weekday() - 1
}

// The months, from 1 to 12, in which some day of the week has no counted traffic.
pub fn Sample.months_with_gaps(self) -> List<Int> {
  var has_traffic = [false; day_kinds]
  for day in @days {
    if day.total > 0 { has_traffic[kind_of(day.date)] = true }
  }

  var months = List<Int>()
  for month in 0..12 {
    if has_traffic[month * 7..month * 7 + 7].has(false) { months.push(month + 1) }
  }

  months
}

pub type Profile {
  pub readonly sample: Sample,
  pub readonly shape: Shape,
  pub readonly daily_average: F64,
  pub readonly levels: [F64; day_kinds],  // each kind's average, over `daily_average`

  // How many of the year's days each usable day of a kind stands for.
  pub readonly weights: [F64; day_kinds],
  pub readonly days_in_year: Int,
  pub readonly year: time.Year,
}
  // Its numbers come from its sample's days and the calendar, and from nothing else.
  claim @follows_sample()

spec fn Profile.follows_sample(self) -> Bool {
  opaque

  (days, dates) = (@sample.days, calendar_of(@year))
  identical(@shape, Shape.of(days))
    and @days_in_year == dates.size
    and identical(@daily_average, weighted_total(days, @weights, day_kinds) / F64(dates.size))
    and every kind in 0..day_kinds {
      counted = F64(days.count(day => kind_of(day.date) == kind))
      identical(@weights[kind], F64(dates.count(date => kind_of(date) == kind)) / counted)
        and identical(@levels[kind], as_float(total_on(kind, days)) / counted / @daily_average)
    }
}

spec fn total_on(kind: Int, days: [UsableDay]) -> Int {
  days.sum(day => if kind_of(day.date) == kind { day.total } else { 0 })
}

// A claim's sums have no limit, but only an Int converts to a float.
spec fn as_float(total: Int) -> F64 {
  if 0 <= total <= Int.max_value() { F64(total) } else { F64.infinity() }
}

// The weighted traffic on the first `kinds` kinds of day.
spec fn weighted_total(days: [UsableDay], weights: [F64], kinds: Int) -> F64 {
  if kinds <= 0 { return 0.0 }
  weighted_total(days, weights, kinds - 1)
    + as_float(total_on(kinds - 1, days)) * (weights.get(kinds - 1) else 0.0)
}

fn calendar_of(year: time.Year) -> List<Date> {
  Date { year, month: 1, day: 1 }.through(Date { year, month: 12, day: 31 })
}

pub spec fn has_every_kind(days: [UsableDay]) -> Bool {
  every kind in 0..day_kinds { total_on(kind, days) > 0 }
}

// Returns none unless traffic was counted on every kind of day. A day that's missing is then taken
// to be like the others of its kind, so a gap in summer doesn't drag the average toward winter.
pub fn Profile.of(take sample: Sample, year: time.Year) -> Profile? {
  claim (result is not none) == has_every_kind((old sample).days)
  claim if result is some(profile) {
    identical(profile.sample, old sample) and profile.year == year
  }

  var totals = [0; day_kinds], counted = [0; day_kinds], in_calendar = [0; day_kinds]
  for at, day in sample.days {
    invariant every kind in 0..day_kinds {
      totals[kind] == total_on(kind, sample.days[..at])
        and totals[kind] >= 0
        and counted[kind] == sample.days[..at].count(earlier => kind_of(earlier.date) == kind)
    }

    totals[kind_of(day.date)] += day.total
    counted[kind_of(day.date)] += 1
  }

  if totals.has(0) { return none }
  calendar = calendar_of(year)
  for at, date in calendar {
    invariant every kind in 0..day_kinds {
      in_calendar[kind] == calendar[..at].count(earlier => kind_of(earlier) == kind)
    }

    in_calendar[kind_of(date)] += 1
  }

  var weights = [0.0; day_kinds], levels = [0.0; day_kinds], year_total = 0.0
  for kind in 0..day_kinds {
    invariant every done in 0..kind {
      identical(weights[done], F64(in_calendar[done]) / F64(counted[done]))
    }

    weights[kind] = F64(in_calendar[kind]) / F64(counted[kind])
  }

  for kind in 0..day_kinds {
    invariant identical(year_total, weighted_total(sample.days, weights, kind))

    year_total += F64(totals[kind]) * weights[kind]
  }

  daily_average = year_total / F64(calendar.size)
  for kind in 0..day_kinds {
    invariant every done in 0..kind {
      identical(levels[done], F64(totals[done]) / F64(counted[done]) / daily_average)
    }

    levels[kind] = F64(totals[kind]) / F64(counted[kind]) / daily_average
  }

  Profile {
    shape: Shape.of(sample.days),
    sample,
    daily_average,
    levels,
    weights,
    days_in_year: calendar.size,
    year,
  }
}
