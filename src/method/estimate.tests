import ./shape { Pattern }
import ./town { on, permanent, profile_of, sample, true_average, whole_year }

fn town_groups(mode: Mode) -> List<Group> {
  groups.group(
    [permanent("bridge", :commuter, 70, mode), permanent("lake", :leisure, 4, mode)],
    mode,
  )
}

fn is_rounded(estimate: Estimate, truth: F64) -> Bool {
  (F64(estimate.daily_average) - truth).abs() < 0.51
}

test "a week in any season gives the true average of a street that follows a pattern" {
  (pattern, first) = (each(Pattern.all), each(on(1, 12), on(3, 28), on(7, 1)))
  week = first.through(first.plus_days(6) else panic("that's a date"))
  candidates = town_groups(:bicycle)
  expansion = expand(sample("elm", pattern, 5, week), candidates, :monthly)
  expect expansion.group.pattern == pattern
  expect is_rounded(expansion.estimate, true_average(pattern, 5))
  expect expansion.estimate.days.map(day => day.date) == week
  expect average_of(
    sample("elm", pattern, 5, week).days,
    date => expansion.group.factors[kind_of(date)],
  ) == expansion.estimate.daily_average
}

test "weekdays alone show the pattern, and a weekend alone doesn't" {
  candidates = town_groups(:bicycle)
  expect expand(sample("elm", :leisure, 5, [on(5, 5)]), candidates, :monthly).group.pattern
    == :leisure
  expect expand(
    sample("elm", :leisure, 5, [on(5, 9), on(5, 10)]),
    candidates,
    :monthly,
  ) fails :pattern_unknown
  expect expand(sample("elm", :leisure, 5, []), candidates, :monthly) fails :no_usable_days
}

data QuietDay { is_weekend: Bool, has_morning: Bool, has_midday: Bool, has_evening: Bool }
type QuietDays = List<QuietDay> where 1 <= it.size <= 4

test "a count is refused only if it shows neither a time of day nor a part of the week" (
  quiet: QuietDays,
) {
  days = List.filled_by(quiet.size, week => {
    QuietDay { is_weekend, has_morning, has_midday, has_evening } = quiet[week]
    UsableDay {
      date: on(5, week * 7 + if is_weekend { 2 } else { 1 }),  // May 1 is a Friday.
      total: [has_morning, has_midday, has_evening].count(has_traveler => has_traveler),
      morning: if has_morning { 1 } else { 0 },
      midday: if has_midday { 1 } else { 0 },
      posted_by: [],
    }
  })

  shows_time = quiet.any(day => not day.is_weekend and (day.has_morning or day.has_midday))
  shows_week = quiet.any(day => day.is_weekend)
    and quiet.any(day => not day.is_weekend)
    and days.any(day => day.total > 0)
  (counted, candidates) = (Sample { site_id: "elm", mode: :bicycle, days }, town_groups(:bicycle))
  if shows_time or shows_week {
    expect expand(counted, candidates, :monthly).estimate.days.size == quiet.size
  } else {
    expect expand(counted, candidates, :monthly) fails :pattern_unknown
  }
}

// The town's commuters have a weekend share of 1/3 and a morning share of 3/4, and its people at
// leisure have 3/4 and 1/4. This street has 1,000 travelers on a weekday, and 100 of them come in
// the morning or at midday.
fn pattern_chosen(morning: Volume, weekend_total: Volume?) -> Pattern {
  weekday = UsableDay { date: on(5, 8), total: 1000, morning, midday: 100 - morning, posted_by: [] }
  var counted = Sample { site_id: "elm", mode: :bicycle, days: [weekday] }
  if weekend_total is some(total) {
    counted.days.push(UsableDay { ..weekday, date: on(5, 9), total })
  }

  expand(counted, town_groups(:bicycle), :monthly).group.pattern
}

// Either share can outweigh the other, and a tie goes to the commuters.
test pattern_chosen {
  55, 3000 => :leisure
  45, 500  => :commuter
  25, 500  => :leisure
  75, 3000 => :commuter
  49, none => :leisure
  50, none => :commuter
  51, none => :commuter
}

test "a bicycle count takes a poor bicycle match, or none, before a perfect match among cars" {
  counted = sample("elm", :commuter, 5, on(5, 4).through(on(5, 10)))
  cars = town_groups(:vehicle)
  expect expand(counted, cars, :monthly) fails :no_permanent_counters

  mixed = cars + groups.group([permanent("lake", :leisure, 4)], :bicycle)
  expect expand(counted, mixed, :monthly).group.mode == :bicycle
}

test "a permanent counter's factors only make up for its gaps" {
  whole = measure(permanent("lake", :leisure, 4))
  expect whole.days.all(day => day.factor == 1) and is_rounded(whole, true_average(:leisure, 4))

  dates = whole_year().filter(date => date.day <= 7 or date.month != 7)
  expect is_rounded(
    measure(profile_of(sample("lake", :leisure, 4, dates))),
    true_average(:leisure, 4),
  )
}

test "the busiest year times the largest factor doesn't overflow" {
  day = ScaledDay { date: on(1, 1), count: 10_400_000, factor: 100_000_000_000, posted_by: [] }
  expect Estimate.of(List.filled(366, day)).daily_average == 1_040_000_000_000_000_000
}
