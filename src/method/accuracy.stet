// Measures the method's error. Each permanent counter in turn is treated as if it had been counted
// for just a few days, and the estimate from the other counters is compared with its real average.
import json { Json }
import time { Date }
import /src/model/site { Mode }
import ./daily { Basis, DateFactor, Readings }
import ./estimate { Expansion }
import ./groups { Factor, Group }
import ./profile { Profile, Sample, kind_of }
import ./screening { UsableDay }
import ./shape { Pattern }

// A permanent counter, and the groups that there would be without it.
pub type Holdout {
  pub readonly site: Frozen<Profile>,
  groups: List<Group>,

  // These are worked out just once, since a page of estimates may try each date thousands of times.
  // A date that isn't here takes the monthly factor.
  daily_factors: Map<(Pattern, Date), Factor> = Map(),
}
  claim every group in @groups {
    every member in group.members { member.sample.site_id != @site.sample.site_id }
  }
  claim every group in @groups {
    group.members.size > 0
      and every member in group.members { member.shape.pattern() == group.pattern }
  }

pub fn Holdout.new(site: Frozen<Profile>, profiles: [Frozen<Profile>], mode: Mode) -> Holdout {
  others = profiles.filter(other => other.sample.site_id != site.sample.site_id)
  Holdout { site, groups: groups.group(others, mode) }
}

// Holds each of the profiles out in turn, to be tried with that kind of factor.
pub fn holdouts(profiles: [Frozen<Profile>], mode: Mode, factors: Basis) -> List<Holdout> {
  var held = profiles.map(profile => Holdout(profile, profiles, mode))
  if factors == :daily {
    var readings = Readings.new()
    for profile in profiles { readings.add(profile.sample) }
    for edit holdout in held { holdout.add_daily_factors(readings) }
  }

  held
}

fn Holdout.add_daily_factors(edit self, readings: Readings) {
  // Only a group's members lend, so the held-out site never does.
  claim before DateFactor.of(lending, _, _, _) {
    every member in lending.members { member.sample.site_id != (old self).site.sample.site_id }
  }

  for group in @groups {
    for day in @site.sample.days {
      found = DateFactor.of(group, readings, day.date, @site.sample.site_id)
      if found.basis == :daily { @daily_factors[(group.pattern, day.date)] = found.factor }
    }
  }
}

fn Holdout.factor_on(self, date: Date, group: Group, fallbacks: Set<Date>) -> Factor {
  if @daily_factors.get((group.pattern, date)) is some(factor) and not fallbacks.has(date) {
    return factor
  }

  group.factors[kind_of(date)]
}

// `percent` is above 0 if the estimate was too high.
pub data Trial { site_id: Text, date: Date, percent: F64 }

// Returns none if the site is alone in its group, or the method would have given no estimate for
// these days. Those in `fallbacks` take the monthly factor, whoever could lend to them.
fn Holdout.trial(self, take days: List<UsableDay>, fallbacks: Set<Date> = Set()) -> Trial? {
  claim if result is some(trial) { trial.site_id == @site.sample.site_id }
  claim before estimate.choose_group(_, candidates) {
    every group in candidates {
      every member in group.members { member.sample.site_id != @site.sample.site_id }
    }
  }

  claim if result is not none { estimate.choose_group returned _ }

  // Its errors are shown as those of its group, so some other site has to have its pattern.
  claim if result is not none {
    any group in @groups {
      any member in group.members { member.shape.pattern() == @site.shape.pattern() }
    }
  }

  if not @groups.any(group => group.pattern == @site.shape.pattern()) { return none }
  sample = Sample { site_id: @site.sample.site_id, mode: @site.sample.mode, days }
  group = estimate.choose_group(sample, @groups) catch _ { return none }
  average = estimate.average_of(sample.days, date => @factor_on(date, group, fallbacks))
  percent = (F64(average) / @site.daily_average - 1.0) * 100.0
  Trial { site_id: sample.site_id, date: sample.days[0].date, percent }
}

// Tries each week that's usable from Monday to Sunday.
pub fn Holdout.weekly_trials(self) -> List<Trial> {
  @site.sample.days
    .chunks_by(day => day.date.monday())
    .filter_map(week => if week.size == 7 { @trial(copy week) } else { none })
}

// How far a trial may be from the time of year of the count that it imitates.
const nearby_weeks = 4

// Tries the same days of the week as a real count, at about the same time of year, since two days
// in winter do worse than two weeks in summer. A trial needs over half of those days. On the days
// that stand for the count's `fallbacks`, it gets no more help than the count did.
pub fn Holdout.trials_like(self, count: Sample, fallbacks: [Date] = []) -> List<Trial> {
  days = @site.sample.days
  (first, own_first) = (count.days.first() else return [], days.first() else return [])

  // The count may be from another year than this site's days. Moving it by whole weeks keeps its
  // days of the week, and puts it within three days of the same time of year.
  same_week = nearest_weeks(time.days_between(new_year(first.date), new_year(own_first.date)))

  var trials = List<Trial>()
  for week in same_week - nearby_weeks..=same_week + nearby_weeks {
    matching = count.days.filter_map(day => day_on(try day.date.plus_days(week * 7), days))
    unhelped = Set.of(fallbacks.filter_map(date => date.plus_days(week * 7)))
    if matching.size * 2 > count.days.size and @trial(matching, unhelped) is some(trial) {
      trials.push(trial)
    }
  }

  trials
}

// Up to three days over a whole number of weeks round down, and four or more round up.
fn nearest_weeks(days: Int) -> Int { (days + 3).floor_div(7) }

fn new_year(date: Date) -> Date { Date { year: date.year, month: 1, day: 1 } }

fn day_on(date: Date, days: [UsableDay]) -> UsableDay? {
  day = try days.get(days.partition_point(day => day.date < date))
  if day.date == date { day } else { none }
}

pub type Percent = Decimal(1)

pub data Errors is Json {
  trials: Int,
  tested_on: List<Text>,
  bias_percent: Percent,  // the mean error, which is above 0 if estimates run high
  mean_percent: Percent,  // the mean size of an error
  p90_percent: Percent,   // nine errors in ten were no larger than this
}

// Returns none without trials, since an error that wasn't measured isn't 0.
pub fn Errors.of(trials: [Trial]) -> Errors? {
  if trials.is_empty() { return none }
  sizes = trials.map(trial => trial.percent.abs()).sorted_by(size => size)
  Errors {
    trials: trials.size,
    tested_on: Set.of(trials.map(trial => trial.site_id)).keys(),
    bias_percent: rounded(trials.sum(trial => trial.percent) / F64(trials.size)),
    mean_percent: rounded(sizes.sum() / F64(sizes.size)),
    p90_percent: rounded(sizes[(sizes.size * 9).ceil_div(10) - 1]),
  }
}

// How the method does on counts like this one, at the sites of the group that scaled it.
pub fn Errors.like(count: Sample, found: Expansion, held_out: [Holdout]) -> Errors? {
  fallbacks = found.estimate.fallbacks()
  var trials = List<Trial>()
  for holdout in held_out {
    if holdout.site.shape.pattern() == found.group.pattern {
      trials.append(holdout.trials_like(count, fallbacks))
    }
  }

  Errors.of(trials)
}

fn rounded(percent: F64) -> Percent {
  Percent.from_float(percent, :half_even)
    else panic("an estimate is a bounded multiple of the truth")
}
