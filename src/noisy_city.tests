// Compares the server's replies with a slow, plain reading of the method in README.md. In the
// made-up town a group's sites all agree, so a wrong way of averaging them wouldn't show. Here no
// two sites or days are alike. The model shares no code with src/method.
import json
import random
import time { Date }
import server/scenarios { Reply, TestClient }
import ./method/shape { Pattern }
import ./method/town { on, whole_year }
import ./model/site { Mode }
import ./scenes { add_street, admin, post, with_server }

with scenarios

data Day { date: Date, total: F64, morning: F64, midday: F64 }

// `kind_means` has the mean of the usable days that are like each day of the year.
data Street { id: Text, days: List<Day>, kind_means: List<F64>, average: F64, shares: Shares }
data Shares { weekend: F64, morning: F64 }

fn mean(values: [F64]) -> F64 { values.sum() / F64(values.size) }

fn shares_of(days: [Day]) -> Shares {
  weekdays = days.filter(day => day.date.weekday() <= 5)
  weekday = mean(weekdays.map(day => day.total))
  weekend = mean(days.filter(day => day.date.weekday() > 5).map(day => day.total))
  (morning, midday) = (weekdays.sum(day => day.morning), weekdays.sum(day => day.midday))
  Shares { weekend: weekend / (weekend + weekday), morning: morning / (morning + midday) }
}

fn Street.of(id: Str, days: [Day]) -> Street {
  kind_means = whole_year().map(
    date => mean(
      days
        .filter(day => day.date.month == date.month and day.date.weekday() == date.weekday())
        .map(day => day.total)
    )
  )
  Street { id, days, average: mean(kind_means), kind_means, shares: shares_of(days) }
}

fn Street.is_leisure(self) -> Bool { @shares.weekend > @shares.morning }

fn factor(group: [Street], date: Date) -> F64 {
  alike = on(date.month, 1)
      .through(on(date.month, 7))
      .first_where(day => day.weekday() == date.weekday())
    else panic("a week has each day")
  level = mean(group.map(street => street.kind_means[alike.day_of_year() - 1] / street.average))
  (1e6 / level).round() / 1e6
}

// Days without a weekend among them go by the morning alone.
fn distance(group: [Street], days: [Day]) -> F64 {
  shares = shares_of(days)
  morning = (mean(group.map(street => street.shares.morning)) - shares.morning).powi(2)
  if days.all(day => day.date.weekday() <= 5) { return morning }
  morning + (mean(group.map(street => street.shares.weekend)) - shares.weekend).powi(2)
}

// Commuters come first. Each group has two sites or more, so it's still there without one of them.
fn groups_of(streets: [Street]) -> List<List<Street>> {
  [streets.filter(street => not street.is_leisure()), streets.filter(street => street.is_leisure())]
}

fn closest(groups: [List<Street>], days: [Day]) -> read List<Street> {
  groups.min_by(group => distance(group, days)) else panic("there are two groups")
}

fn estimate(groups: [List<Street>], days: [Day]) -> F64 {
  group = closest(groups, days)
  mean(days.map(day => day.total * factor(group, day.date))).round()
}

// The errors in percent when `street` is estimated from each set of dates, by the other streets.
fn errors_at(
  street: Street,
  streets: [Street],
  counts: [List<Date>],
  least_days: Int,
) -> List<F64> {
  others = groups_of(streets.filter(other => other.id != street.id))
  counts
    .map(dates => street.days.filter(day => dates.has(day.date)))
    .filter(days => days.size >= least_days)
    .map(days => (estimate(others, days) - street.average) / street.average * 100.0)
}

fn later(date: Date, days: Int) -> Date { date.plus_days(days) else panic("that's a date") }

const festival = (Date { year: 2026, month: 6, day: 19 }, Date { year: 2026, month: 6, day: 21 })

// Posts the town's traffic with noise, and returns the usable days. Some Wednesdays lose an hour,
// and some Thursdays are stuck. No two other hours running have the same count.
fn post_noisy(
  planner: TestClient,
  edit rng: random.Rng,
  id: Str,
  pattern: Pattern,
  dates: [Date],
  mode: Mode,
) -> List<Day> {
  (size, rush) = (rng.between(2, 30), rng.between(0, 20))
  var counts = List<Int?>(), usable = List<Day>()
  for date in dates {
    weather = rng.between(5, 15)
    hours = List.filled_by(24, hour => {
      2 * (
        size * weather * town.units(pattern, date, hour) + if hour == 8 { rush * size } else { 0 }
      ) + hour % 2
    })

    var sent = hours.map(count => some(count))
    is_spoiled = date.day > 7 and date.weekday() is 3 | 4 and rng.chance(0.3)
    if is_spoiled and date.weekday() == 3 { sent[rng.below(24)] = none }
    if is_spoiled and date.weekday() == 4 {
      for hour in 10..16 { sent[hour] = 777 }
    }

    counts.append(sent)
    if is_spoiled or festival.0 <= date <= festival.1 { continue }
    usable.push(Day {
      date,
      total: F64(hours.sum()),
      morning: F64(hours[7] + hours[8]),
      midday: F64(hours[11] + hours[12]),
    })
  }

  post(planner, id, "{dates[0]}", counts, mode: mode)
  usable
}

// The mode's permanent counters, in the order of their ids.
fn add_city(planner: TestClient, edit rng: random.Rng, mode: Mode) -> List<Street> {
  mark = json.object()
    .put("reason", "festival")
    .put("from", "{festival.0}")
    .put("through", "{festival.1}")
  expect planner.post("/marks", mark.finish()).status() == 201

  var streets = List<Street>()
  for (id, pattern) in [
    ("beach", Pattern.leisure),
    ("bridge", Pattern.commuter),
    ("lake", Pattern.leisure),
    ("park", Pattern.leisure),
    ("station", Pattern.commuter),
  ] {
    add_street(planner, id, "permanent")
    streets.push(Street.of(id, post_noisy(planner, edit rng, id, pattern, whole_year(), mode)))
  }

  // The model never sees the other mode.
  other: Mode = if mode == :bicycle { :vehicle } else { :bicycle }
  _ = post_noisy(planner, edit rng, "lake", :leisure, whole_year(), other)
  streets
}

fn number_at(reply: Reply, path: Str) -> F64 {
  reply.json_at(path).to_float() else panic("{path} is a number")
}

fn expect_shares(reply: Reply, path: Str, shares: [Shares]) {
  expect (number_at(reply, "{path}.weekend_share") - mean(shares.map(it => it.weekend))).abs()
    < 1e-9
  expect (number_at(reply, "{path}.morning_share") - mean(shares.map(it => it.morning))).abs()
    < 1e-9
}

// A reply rounds these to a tenth.
fn expect_errors(reply: Reply, path: Str, percents: [F64]) {
  sizes = percents.map(percent => percent.abs())
  p90 = sizes
      .filter(bound => sizes.count(size => size <= bound) * 10 >= sizes.size * 9)
      .min_by(bound => bound)
    else panic("there's a trial")
  expect reply.int_at("{path}.trials") == percents.size
  for (name, expected) in [("bias", mean(percents)), ("mean", mean(sizes)), ("p90", p90)] {
    expect (number_at(reply, "{path}.{name}_percent") - expected).abs() < 0.0501
  }
}

test "a noisy city's groups, estimates and errors are those of the plain method" {
  set_time_limit(120s)
  mode = each(Mode.all)
  reports = "/years/2026/{mode.name}"
  with_server(() => {
    planner = admin()
    var rng = random.new(2026)
    streets = add_city(planner, edit rng, mode)
    groups = groups_of(streets)

    published = planner.get("{reports}/groups")
    for index, group in groups {
      expect published.int_at("groups.{index}.members.size") == group.size
      expect_shares(published, "groups.{index}.shape", group.map(street => street.shares))
      for date in whole_year().filter(date => date.day <= 7) {
        expect number_at(published, "groups.{index}.factors.{date.month - 1}.{date.weekday() - 1}")
          == factor(group, date)
      }
    }

    for street in streets {
      measured = planner.get("{reports}/estimates/{street.id}")
      expect measured.int_at("days.size") == street.days.size
      expect number_at(measured, "daily_average") == street.average.round()
    }

    for (pattern, first) in [(Pattern.commuter, on(1, 8)), (Pattern.leisure, on(6, 12))] {
      id = "{pattern.name}-street"
      add_street(planner, id, "short")
      days = post_noisy(planner, edit rng, id, pattern, first.through(later(first, 10)), mode)
      group = closest(groups, days)
      shown = planner.get("{reports}/estimates/{id}")
      expect shown.json_at("group.sites") == json.encode(group.map(street => street.id))
      expect number_at(shown, "daily_average") == estimate(groups, days)
      expect planner.get("{reports}/estimates").body.contains(shown.body)
      expect_shares(shown, "shape", [shares_of(days)])
      expect_shares(shown, "group.shape", group.map(street => street.shares))

      shifted = List.filled_by(9, week => days.map(day => later(day.date, (week - 4) * 7)))
      expect_errors(
        shown,
        "errors",
        group.flat_map(street => errors_at(street, streets, shifted, days.size / 2 + 1)),
      )
    }

    accuracy = planner.get("{reports}/accuracy")
    weeks = whole_year()
      .filter(date => date.weekday() == 1)
      .map(monday => monday.through(later(monday, 6)))
    by_site = streets.map(street => errors_at(street, streets, weeks, 7))
    expect_errors(accuracy, "overall", by_site.flat_map(percents => copy percents))
    for index, percents in by_site { expect_errors(accuracy, "by_site.{index}.errors", percents) }
    for month in 1..=12 {
      begun = weeks.filter(week => week[0].month == month)
      expect_errors(
        accuracy,
        "by_month.{month - 1}",
        streets.flat_map(street => errors_at(street, streets, begun, 7)),
      )
    }
  })
}

// Each street's usable days in the year of a count.
type Seen = Map<Text, List<Day>>

data Loan { id: Text, count: F64, average: F64 }

fn loans(group: [Street], seen: Seen, date: Date, borrower: Str) -> List<Loan> {
  group.filter(street => street.id != borrower).filter_map(street => {
    days = try seen.get(street.id)
    count = (try days.first_where(day => day.date == date)).total
    Loan { id: street.id, count, average: street.average }
  })
}

fn daily_factor(lent: [Loan]) -> F64? {
  if lent.sum(loan => loan.count) < 20.0 { return none }
  (1e6 / mean(lent.map(loan => loan.count / loan.average))).round() / 1e6
}

// The error in percent when the other streets scale these dates of `street`. The dates in
// `unhelped` take monthly factors.
fn daily_error(street: Street, streets: [Street], dates: [Date], unhelped: [Date]) -> F64 {
  others = groups_of(streets.filter(other => other.id != street.id))
  days = street.days.filter(day => dates.has(day.date))
  group = closest(others, days)
  seen = Map.of(group, other => (other.id, other.days))
  scaled = days.map(day => {
    daily = if unhelped.has(day.date) {
      none
    } else {
      daily_factor(loans(group, seen, day.date, ""))
    }

    day.total * (daily else factor(group, day.date))
  })

  (mean(scaled).round() - street.average) / street.average * 100.0
}

fn Street.usable_among(self, dates: [Date]) -> Int { @days.count(day => dates.has(day.date)) }

// Compares the estimate of a count, and the working for each of its dates. Some of its days must
// have a daily factor, and some not.
fn expect_daily_estimate(
  planner: TestClient,
  mode: Mode,
  id: Str,
  days: [Day],
  streets: [Street],
  seen: Seen,
) {
  year = days[0].date.year
  reports = "/years/{year}/{mode.name}"
  groups = groups_of(streets)
  group = closest(groups, days)
  shown = planner.get("{reports}/estimates/{id}?factors=daily&factor_year=2026")
  expect shown.int_at("days.size") == days.size

  var scaled = List<F64>(), unhelped = List<Date>()
  for index, day in days {
    lent = loans(group, seen, day.date, id)
    daily = daily_factor(lent)
    used = daily else factor(group, day.date)
    scaled.push(day.total * used)
    if daily is none { unhelped.push(day.date) }
    absent = group.map(street => street.id).filter(site => not lent.any(loan => loan.id == site))
    expect number_at(shown, "days.{index}.factor") == used
    expect shown.text_at("days.{index}.basis") == if daily is none { "monthly" } else { "daily" }
    expect shown.json_at("days.{index}.absent") == json.encode(absent)
  }

  expect 0 < unhelped.size < days.size
  expect number_at(shown, "daily_average") == mean(scaled).round()

  var percents = List<F64>()
  for street in group {
    for week in -4..=4 {
      shift = ((2026 - year) * 52 + week) * 7
      dates = days.map(day => later(day.date, shift))
      if street.usable_among(dates) * 2 <= days.size { continue }
      percents.push(daily_error(street, streets, dates, unhelped.map(date => later(date, shift))))
    }
  }

  expect_errors(shown, "errors", percents)
}

fn expect_working(planner: TestClient, mode: Mode, date: Date, streets: [Street], seen: Seen) {
  shown = planner.get("/years/{date.year}/{mode.name}/factors/{date}?factor_year=2026")
  for index, group in groups_of(streets) {
    lent = loans(group, seen, date, "")
    expect number_at(shown, "groups.{index}.factor")
      == (daily_factor(lent) else factor(group, date))
    expect shown.int_at("groups.{index}.lenders.size") == lent.size
    for at, loan in lent {
      lender = "groups.{index}.lenders.{at}"
      expect shown.text_at("{lender}.site") == loan.id
      expect number_at(shown, "{lender}.count") == loan.count
      expect (number_at(shown, "{lender}.yearly_average") - loan.average).abs() < 1e-6
    }
  }
}

test "a noisy city's daily factors, estimates and errors are those of the plain method" {
  set_time_limit(120s)
  mode = each(Mode.all)
  with_server(() => {
    planner = admin()
    var rng = random.new(2027)

    // No permanent counter has September 15, and each has its own faults besides.
    streets = add_city(planner, edit rng, mode).map(street => {
      _ = planner.delete("/sites/{street.id}/counts/{mode.name}/2026-09-15")
      Street.of(street.id, street.days.filter(day => day.date != on(9, 15)))
    })

    seen = Map.of(streets, street => (street.id, street.days))
    dates = on(9, 8).through(on(9, 18))
    for pattern in Pattern.all {
      add_street(planner, pattern.name, "short")
      days = post_noisy(planner, edit rng, pattern.name, pattern, dates, mode)
      expect_daily_estimate(planner, mode, pattern.name, days, streets, seen)
    }

    for date in dates[6..10] { expect_working(planner, mode, date, streets, seen) }

    // In the year before, the lake reported for longest, so it had no lenders in the end.
    first = Date { year: 2025, month: 10, day: 22 }
    var earlier = Seen()
    for index, street in streets {
      pattern: Pattern = if street.is_leisure() { :leisure } else { :commuter }
      last = later(first, if street.id == "lake" { 16 } else { 8 + index })
      earlier[street.id] =
        post_noisy(planner, edit rng, street.id, pattern, first.through(last), mode)
    }

    lake = earlier.get("lake") else panic("it's a street")
    expect_daily_estimate(planner, mode, "lake", lake, streets, earlier)
    for offset in [0, 10, 16] {
      expect_working(planner, mode, later(first, offset), streets, earlier)
    }

    accuracy = planner.get("/years/2026/{mode.name}/accuracy?factors=daily")
    weeks = whole_year()
      .filter(date => date.weekday() == 1)
      .map(monday => monday.through(later(monday, 6)))
    for index, street in streets {
      whole = weeks.filter(week => street.usable_among(week) == 7)
      percents = whole.map(week => daily_error(street, streets, week, []))
      expect_errors(accuracy, "by_site.{index}.errors", percents)
    }
  })
}
