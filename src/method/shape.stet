// When in the week a street is busy, which tells a commuter route from a leisure one. It doesn't
// depend on how busy the street is, and a week's count is enough to see it.
import json { Json }
import ./screening { UsableDay }

pub type Pattern = commuter | leisure
pub Pattern is Json

// Each share is from 0 to 1, and is none if the days can't show it.
pub data Shape is Json {
  weekend_share: F64?,  // a weekend day's traffic, out of that and a weekday's
  morning_share: F64?,  // the weekday morning rush, out of that and midday
}

pub fn Shape.of(days: [UsableDay]) -> Shape {
  var weekdays = Totals {}, weekends = Totals {}
  for day in days {
    edit totals = if day.date.weekday() <= 5 { weekdays } else { weekends }
    totals.add(day)
  }

  // Multiplying each total by the other's days compares their averages.
  Shape {
    weekend_share: share(weekends.total * weekdays.days, weekdays.total * weekends.days),
    morning_share: share(weekdays.morning, weekdays.midday),
  }
}

type Totals { days: Int = 0, total: Int = 0, morning: Int = 0, midday: Int = 0 }

fn Totals.add(edit self, day: UsableDay) {
  @days += 1
  @total += day.total
  @morning += day.morning
  @midday += day.midday
}

fn share(part: Int, rest: Int) -> F64? {
  if part + rest == 0 { none } else { F64(part) / F64(part + rest) }
}

// A share that isn't known leans neither way.
pub fn Shape.pattern(self) -> Pattern {
  if (@weekend_share else 0.5) > (@morning_share else 0.5) { :leisure } else { :commuter }
}

pub fn Shape.mean(shapes: [Shape]) -> Shape {
  Shape {
    weekend_share: mean(shapes.filter_map(shape => shape.weekend_share)),
    morning_share: mean(shapes.filter_map(shape => shape.morning_share)),
  }
}

fn mean(shares: [F64]) -> F64? {
  if shares.is_empty() { none } else { shares.sum() / F64(shares.size) }
}

// The squared distance over the shares that both have, or none if there aren't any.
pub fn Shape.distance(self, other: Shape) -> F64? {
  weekend = squared_gap(@weekend_share, other.weekend_share)
  morning = squared_gap(@morning_share, other.morning_share)
  if weekend is none and morning is none { none } else { (weekend else 0.0) + (morning else 0.0) }
}

fn squared_gap(a: F64?, b: F64?) -> F64? {
  gap = (try a) - (try b)
  gap * gap
}

// A street whose share is further than this from its group's is a poor fit.
const widest_gap = 0.2

// A share that either lacks isn't compared.
pub fn Shape.is_far_from(self, other: Shape) -> Bool {
  is_wide_gap(@weekend_share, other.weekend_share)
    or is_wide_gap(@morning_share, other.morning_share)
}

fn is_wide_gap(a: F64?, b: F64?) -> Bool {
  gap = (a else return false) - (b else return false)
  gap.abs() > widest_gap
}
