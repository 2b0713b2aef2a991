// A yearly daily average, along with all that it was worked out from.
import json { Json }
import time { Date }
import /src/model/site { Mode }
import ./daily { Basis, DateFactor, Readings }
import ./groups { Factor, Group }
import ./profile { Profile, Sample, kind_of }
import ./screening { UsableDay, Volume }
import ./shape { Shape }

// A day only has `basis` and `absent` if daily factors were asked for.
pub data ScaledDay is Json {
  date: Date,
  count: Volume,
  factor: Factor,
  basis: Basis? = none,
  absent: List<Text>? = none,
  posted_by: List<Text>,
}

// `daily_average` is the mean of each day's count times its factor, to the nearest whole traveler.
pub type Estimate { pub readonly days: List<ScaledDay>, pub readonly daily_average: Int }
  claim is_mean(@daily_average, @days)

pub spec fn is_mean(average: Int, days: [ScaledDay]) -> Bool {
  days.size > 0
    and 2 * (average * days.size * 1_000_000 - millionths(days)).abs() <= days.size * 1_000_000
}

spec fn millionths(days: [ScaledDay]) -> Int { days.sum(day => day.count * day.factor.units) }

fn Estimate.of(take days: List<ScaledDay>) -> Estimate {
  require days.size > 0
  claim result.days == days

  Estimate { daily_average: mean_product(days, day => day.count, day => day.factor), days }
}

// The `daily_average` that these days would get, without the cost of listing them.
pub fn average_of(days: [UsableDay], factor_on: fn(Date) -> Factor) -> Int {
  require days.size > 0

  mean_product(days, day => day.total, day => factor_on(day.date))
}

// The mean of each day's count times its factor, to the nearest whole number.
fn mean_product<T>(days: [T], count_of: fn(T) -> Volume, factor_of: fn(T) -> Factor) -> Int {
  var total_millionths: i128 = 0
  for day in days {
    total_millionths += i128(count_of(day)) * i128(factor_of(day).units)
  }

  divisor = i128(days.size) * 1_000_000
  Int((total_millionths + divisor / 2) / divisor)
}

// Whether an estimate lists just these days, each with its total and with who posted it.
pub spec fn lists(listed: [ScaledDay], days: [UsableDay]) -> Bool {
  listed.size == days.size and every index, day in days {
    listed[index].date == day.date
      and listed[index].count == day.total
      and listed[index].posted_by == day.posted_by
  }
}

fn scale(day: UsableDay, factor: Factor) -> ScaledDay {
  ScaledDay { date: day.date, count: day.total, factor, posted_by: day.posted_by }
}

pub spec fn has_own_factors(days: [ScaledDay], profile: Profile) -> Bool {
  counted_share = F64(profile.sample.days.size) / F64(profile.days_in_year)
  every day in days {
    day.factor == groups.to_factor(profile.weights[kind_of(day.date)] * counted_share)
      and day.basis is none
      and day.absent is none
  }
}

pub spec fn has_factors_of(days: [ScaledDay], group: Group) -> Bool {
  every day in days {
    group.factors.get(kind_of(day.date)) == day.factor and day.basis is none and day.absent is none
  }
}

// Whether each day has the factor that its lenders give, and says so truly.
pub spec fn has_date_factors(
  days: [ScaledDay],
  site_id: Str,
  group: Group,
  readings: Readings,
) -> Bool {
  every day in days {
    lenders = daily.lenders_among(group.members, readings, day.date, site_id)
    day.basis is some(basis)
      and daily.follows_from(day.factor, basis, lenders, group, day.date)
      and day.absent == daily.absent_among(group.members, readings, day.date, site_id)
  }
}

// A counter with a whole year borrows nothing. Its factors only make up for its own missing days,
// and are all 1 if there are none.
pub fn measure(profile: Profile) -> Estimate {
  claim lists(result.days, profile.sample.days)
  claim has_own_factors(result.days, profile)

  counted_share = F64(profile.sample.days.size) / F64(profile.days_in_year)
  Estimate.of(
    profile.sample.days.map(
      day => scale(day, groups.to_factor(profile.weights[kind_of(day.date)] * counted_share))
    )
  )
}

pub type Obstacle = no_usable_days | no_permanent_counters | pattern_unknown
pub Obstacle is Json

// Which factors scale a short count. Daily ones need what the lenders counted in the count's year.
pub type Scaling = monthly | daily(Readings)

pub spec fn Scaling.basis(self) -> Basis {
  match self {
    :monthly => :monthly
    :daily(_) => :daily
  }
}

// `shape` is the count's own.
pub data Expansion { estimate: Estimate, shape: Shape, group: read Group }

// Even the closest group may be nothing like the street.
pub fn Expansion.is_poor_fit(self) -> Bool { @shape.is_far_from(@group.shape) }

// Scales a short count by the group of its own mode whose shape is closest to it.
pub fn expand(sample: Sample, candidates: [Group], scaling: Scaling) -> Expansion {
  // Only counters of the count's own mode lend it factors.
  claim if succeeds {
    every member in result.group.members { member.sample.mode == sample.mode }
  }

  // The estimate lists each of the count's days, with the named group's factor for that day.
  claim if succeeds {
    lists(result.estimate.days, sample.days) and match scaling {
      :monthly => has_factors_of(result.estimate.days, result.group)
      :daily(readings) =>
        has_date_factors(result.estimate.days, sample.site_id, result.group, readings)
    }
  }

  spec shape = Shape.of(sample.days)
  claim if succeeds {
    any index, chosen in candidates {
      identical(chosen, result.group) and is_closest(index, candidates, sample.mode, shape)
    }
  }

  // It's refused only for the reason that it gives.
  claim (fails Obstacle.no_usable_days) == sample.days.is_empty()
  claim if fails Obstacle.no_permanent_counters {
    every group in candidates { group.mode != sample.mode }
  }

  claim if fails Obstacle.pattern_unknown {
    every group in candidates { gap(group, sample.mode, shape) is none }
  }

  group = choose_group(sample, candidates)
  estimate = match scaling {
    :monthly => scale_by_months(sample, group)
    :daily(readings) => scale_by_dates(sample, group, readings)
  }

  Expansion { estimate, shape: Shape.of(sample.days), group }
}

// Scales a count by its group's factors for the same kinds of day.
fn scale_by_months(sample: Sample, group: Group) -> Estimate {
  require sample.days.size > 0

  Estimate.of(sample.days.map(day => scale(day, group.factors[kind_of(day.date)])))
}

// Scales a count by what its group's other sites counted on the same dates.
fn scale_by_dates(sample: Sample, group: Group, readings: Readings) -> Estimate {
  require sample.days.size > 0
  claim lists(result.days, sample.days)
  claim has_date_factors(result.days, sample.site_id, group, readings)

  Estimate.of(sample.days.map(day => {
    found = DateFactor.of(group, readings, day.date, sample.site_id)
    ScaledDay { ..scale(day, found.factor), basis: found.basis, absent: found.absent }
  }))
}

// The dates on which a daily factor was wanted, and there was none.
pub fn Estimate.fallbacks(self) -> List<Date> {
  @days.filter_map(day => if day.basis == :monthly { day.date } else { none })
}

pub fn choose_group(sample: Sample, candidates: [Group]) -> read Group {
  if sample.days.is_empty() { fail Obstacle.no_usable_days }
  if not candidates.any(group => group.mode == sample.mode) { fail Obstacle.no_permanent_counters }

  closest(candidates, sample.mode, Shape.of(sample.days)) else fail Obstacle.pattern_unknown
}

// How far a group is from a count, or none if they can't be compared. A real distance is at most 2,
// but a Shape's type allows any float, so this has to rule out infinity and NaN.
spec fn gap(group: Group, mode: Mode, shape: Shape) -> F64? {
  distance = try shape.distance(group.shape)
  if group.mode == mode and distance < F64.infinity() { distance } else { none }
}

// A tie goes to the earlier group.
spec fn is_closest(chosen: Int, candidates: [Group], mode: Mode, shape: Shape) -> Bool {
  0 <= chosen < candidates.size
    and gap(candidates[chosen], mode, shape) is some(least)
    and every index, group in candidates {
      if gap(group, mode, shape) is some(distance) {
        least < distance or (least == distance and chosen <= index)
      }
    }
}

fn closest(candidates: [Group], mode: Mode, shape: Shape) -> read Group? {
  claim match result {
    some(found) => any index, chosen in candidates {
      identical(chosen, found) and is_closest(index, candidates, mode, shape)
    }
    none => every group in candidates { gap(group, mode, shape) is none }
  }

  // Every real distance is below infinity, so the first group that can be compared takes the lead.
  var best: Size? = none, least = F64.infinity()
  for index, group in candidates {
    invariant match best {
      some(chosen) => is_closest(chosen, candidates[..index], mode, shape)
        and gap(candidates[chosen], mode, shape) == least
      none => least == F64.infinity()
        and every earlier in candidates[..index] { gap(earlier, mode, shape) is none }
    }

    if group.mode != mode { continue }
    distance = shape.distance(group.shape) else continue
    if distance < least { (best, least) = (some(index), distance) }
  }

  candidates[try best]
}
