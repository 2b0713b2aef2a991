import ./screening { Volume }
import ./town { on, permanent, profile_of, sample, true_average, whole_year }

fn holdout_of(profiles: [Frozen<Profile>]) -> Holdout { Holdout(profiles[0], profiles, :bicycle) }

test "sites that share a pattern predict each other" {
  holdout = holdout_of([permanent("lake", :leisure, 40), permanent("park", :leisure, 7)])
  expect Errors.of(holdout.weekly_trials())
    == Errors { trials: 51, tested_on: ["lake"], bias_percent: 0, mean_percent: 0, p90_percent: 0 }
}

// A commuter route's daily totals, with `morning` travelers in the rush for each 100 at midday.
fn with_morning(site_id: Str, morning: Volume) -> Frozen<Profile> {
  var counted = sample(site_id, :commuter, 1000, whole_year())
  for edit day in counted.days { (day.morning, day.midday) = (morning, 100) }
  profile_of(counted)
}

test "a site is never tested against its own factors" {
  lake = permanent("lake", :leisure, 1000)
  expect Errors.of(holdout_of([lake]).weekly_trials()) is none

  // By its own factors there would be no error. A winter week has five days of 1 unit and two of 3,
  // where a commuter's has five of 2 and two of 1. The pier's quiet mornings put it in the lake's
  // group, and the trial counts although it's a poor fit.
  first_week = holdout_of([lake, with_morning("pier", 30)]).weekly_trials()[0]
  estimated = (5.0 * 1.0 / 2.0 + 2.0 * 3.0 / 1.0) / 7.0 * true_average(:commuter, 1000)
  expect first_week.date == on(1, 5)
  expect (first_week.percent - (estimated / true_average(:leisure, 1000) - 1.0) * 100.0).abs()
    < 0.01
}

test "a site that's alone in its group has no trials, but may still scale another site's" {
  profiles = [
    with_morning("bridge", 100),
    with_morning("pier", 30),
    permanent("lake", :leisure, 40),
  ]
  held = holdouts(profiles, :bicycle, each(Basis.all))
  expect held[0].weekly_trials().is_empty()
  expect held[0].trials_like(sample("elm", :commuter, 1, [on(7, 6)])).is_empty()

  // The pier is grouped with the lake, but it's nearer to the bridge, whose factors suit it.
  expect Errors.of(held[1].weekly_trials())
    == Errors { trials: 51, tested_on: ["pier"], bias_percent: 0, mean_percent: 0, p90_percent: 0 }
}

// The town's traffic, with `percent` of it in the first full week of January.
fn with_first_week(site_id: Str, size: Int, percent: Int, dates: [Date]) -> Frozen<Profile> {
  var counted = sample(site_id, :leisure, size, dates)
  for edit day in counted.days {
    if on(1, 5) <= day.date <= on(1, 11) { day.total = day.total * percent / 100 }
  }

  profile_of(counted)
}

fn first_weeks_error(profiles: [Frozen<Profile>], factors: Basis) -> F64 {
  holdouts(profiles, :bicycle, factors)[0].weekly_trials()[0].percent
}

test "daily factors make up for rain that others had too, and a held-out site never lends" {
  wet_lake = with_first_week("lake", 1000, 50, whole_year())
  all_wet = [wet_lake, with_first_week("park", 300, 50, whole_year())]
  expect first_weeks_error(all_wet, :monthly) < -40.0
  expect first_weeks_error(all_wet, :daily).abs() < 0.01
  expect first_weeks_error([wet_lake, permanent("park", :leisure, 300)], :daily) < -49.0
}

test "a trial's day with no lender takes the monthly factor of the other sites" {
  dates = whole_year().filter(date => not on(1, 5) <= date <= on(1, 11))
  profiles = [
    with_first_week("lake", 1000, 50, whole_year()),
    with_first_week("park", 300, 100, dates),
  ]
  expect first_weeks_error(profiles, :daily) == first_weeks_error(profiles, :monthly)
}

test "a trial gets no daily factor on a day that stands for one on which the count had none" {
  profiles = [
    with_first_week("lake", 1000, 50, whole_year()),
    with_first_week("park", 300, 50, whole_year()),
  ]
  holdout = holdouts(profiles, :bicycle, :daily)[0]

  // A Tuesday and a Wednesday of another year, whose first trial is in the wet week.
  (tuesday, wednesday) =
    (Date { year: 2027, month: 2, day: 2 }, Date { year: 2027, month: 2, day: 3 })
  count = sample("elm", :leisure, 1, [tuesday, wednesday])
  monthly = holdout_of(profiles).trials_like(count)
  expect monthly[0].date == on(1, 6) and holdout.trials_like(count)[0].percent.abs() < 0.01
  expect holdout.trials_like(count, [tuesday, wednesday]) == monthly
  expect (holdout.trials_like(count, [wednesday])[0].percent - monthly[0].percent / 2.0).abs()
    < 0.01
}

test "a count is imitated on the same days of the week, in the weeks around it" {
  holdout = holdout_of([permanent("lake", :leisure, 40), permanent("park", :leisure, 7)])
  year = each(2024, 2026, 2027)
  tuesday = Date { year, month: 7, day: 1 }.monday().plus_days(1) else panic("that's a date")
  trials = holdout.trials_like(sample("elm", :leisure, 1, [tuesday]))
  expect trials.size == 9 and trials.all(trial => trial.date.weekday() == 2)
  expect trials[4].date == on(6, 30)
}

test "a trial needs most of the count's days" {
  dates = whole_year()
    .filter(date => not on(7, 6) <= date <= on(7, 9) and not on(7, 13) <= date <= on(7, 15))
  holdout =
    holdout_of([profile_of(sample("lake", :leisure, 40, dates)), permanent("park", :leisure, 7)])
  trials = holdout.trials_like(sample("elm", :leisure, 1, on(7, 6).through(on(7, 12))))
  expect trials.size == 8 and trials[4].date == on(7, 16)
  expect holdout.weekly_trials().size == 49
}

test "half of the count's days aren't enough for a trial" {
  dates = whole_year().filter(date => date != on(7, 6))
  holdout =
    holdout_of([profile_of(sample("lake", :leisure, 40, dates)), permanent("park", :leisure, 7)])
  expect holdout.trials_like(sample("elm", :leisure, 1, [on(7, 6), on(7, 7)])).size == 8
}

test "another year's count is imitated around the nearest day with the same name" {
  holdout = holdout_of([permanent("lake", :leisure, 40), permanent("park", :leisure, 7)])
  date = Date.of(each(2021..=2031), 7, 1) else panic("that's a date")
  middle = holdout.trials_like(sample("elm", :leisure, 1, date.through(date.with_day(3))))[4].date
  expect middle.weekday() == date.weekday()
  expect (middle.day_of_year() - date.day_of_year()).abs() <= 3
}

test "errors that cancel out still have a size" {
  percents = [-30.0, 10.0, -10.0, 20.0, 1.0, -1.0, 2.0, -2.0, 5.0, -5.0]
  errors = Errors.of(percents.map(percent => Trial { site_id: "lake", date: on(1, 5), percent }))
  expect errors == Errors {
    trials: 10,
    tested_on: ["lake"],
    bias_percent: -1,
    mean_percent: 8.6,
    p90_percent: 20,
  }
}
