// Reads one mode's counts for one year out of the store, for the method. Nothing that's worked out
// from them is saved, so a new mark or a corrected count shows in the next reply.
import time { Date }
import ./method/daily { Readings }
import ./method/date_order { dates_rise }
import ./method/faults
import ./method/profile { Profile, Sample, has_every_kind }
import ./method/screening { Screened }
import ./model/counts { DatedCounts }
import ./model/mark { Mark }
import ./model/site { Mode }
import ./on_record
import ./state { day_key, State }

pub type Year = Int where 1970 <= it <= 9998

pub type Survey {
  pub readonly state: read State,
  pub readonly mode: Mode,
  pub readonly year: Year,
  first: Date,
  last: Date,
  marks: List<Mark>,
}
  claim @first == Date { year: @year - 1, month: 12, day: 25 }
  claim @last == Date { year: @year + 1, month: 1, day: 7 }
  // It has just the stored marks that touch those days.
  claim every mark in @marks {
    any id: Text { @state.marks.row(id) == mark }
  }
  claim every id: Text {
    if @state.marks.row(id) is some(mark) {
      mark.through < @first or @last < mark.from or @marks.has(mark)
    }
  }

pub fn Survey.new(state: State, mode: Mode, year: Year) -> Survey {
  claim identical(result.state, state) and result.mode == mode and result.year == year

  // A counter may stick over New Year, so screening sees a week of the years on either side.
  first = Date { year: year - 1, month: 12, day: 25 }
  last = Date { year: year + 1, month: 1, day: 7 }
  marks = state.marks.all().values().filter(mark => mark.from <= last and first <= mark.through)
  Survey { state, mode, year, first, last, marks }
}

// Whether a count on this date could sway the year's screening.
pub fn Survey.searches(self, date: Date) -> Bool { @first <= date <= @last }

// This looks up each date, since a proof can't tell which dates a walk between two keys covers.
fn Survey.days_at(self, site_id: Str) -> List<DatedCounts> {
  claim identical(
    result,
    @first.through(@last).filter_map(date => on_record.counted(@state, site_id, @mode, date)),
  )
  claim dates_rise(result, day => day.date)

  dates = @first.through(@last)
  proof date_order.filter_map_keeps_order(
    dates,
    date => date,
    date => on_record.counted(@state, site_id, @mode, date),
    day => day.date,
  )
  dates.filter_map(date => DatedCounts {
    date,
    counts: try @state.days.get(day_key(site_id, @mode, date)),
  })
}

fn Survey.marks_at(self, site_id: Str) -> List<Mark> {
  claim every mark in result {
    (mark.site is none or mark.site == site_id) and any id: Text { @state.marks.row(id) == mark }
  }

  claim every date: Date {
    if @first <= date <= @last {
      screening.is_marked(date, result) == on_record.is_marked(@state, site_id, date)
    }
  }

  @marks.filter(mark => mark.site is none or mark.site == site_id)
}

pub fn Survey.screen(self, site_id: Str) -> Screened {
  claim on_record.are_usable(result.usable, @state, site_id, @mode, @year)
  claim on_record.are_left_out(result.left_out, @state, site_id, @mode, @year)
  claim result.usable
    == screening.usable_among(
      on_record.ordinary_days(@state, site_id, @mode, @year),
      on_record.ordinary_repeats(@state, site_id, @mode, @year),
    ).filter(used => used.date.year == @year)

  (days, marks) = (@days_at(site_id), @marks_at(site_id))
  prove every day in days {
    @first <= day.date <= @last and on_record.counted(@state, site_id, @mode, day.date) == day
  }

  prove every date: Date {
    if date.year == @year and on_record.counted(@state, site_id, @mode, date) is some(day) {
      days.has(day)
    }
  }

  proof filter_same(
    days,
    day => not screening.is_marked(day.date, marks),
    day => not on_record.is_marked(@state, site_id, day.date),
  )
  screened = screening.screen(days, marks)
  prove identical(
    days.filter(day => not screening.is_marked(day.date, marks)),
    on_record.ordinary_days(@state, site_id, @mode, @year),
  )
  spec repeats = faults.long_repeats(days)
  prove every hour in repeats { @first <= hour.date <= @last }
  proof filter_same(
    repeats,
    hour => not screening.is_marked(hour.date, marks),
    hour => not on_record.is_marked(@state, site_id, hour.date),
  )
  prove identical(
    repeats.filter(hour => not screening.is_marked(hour.date, marks)),
    on_record.ordinary_repeats(@state, site_id, @mode, @year),
  )
  spec found = on_record.faults_at(@state, site_id, @mode, @year)
  prove every used in screened.usable {
    on_record.counted(@state, site_id, @mode, used.date) is some(day)
      and on_record.is_sound(day, @state, site_id, found)
      and screening.is_whole_sum(used, day)
  }

  prove every left in screened.left_out {
    on_record.counted(@state, site_id, @mode, left.date) is some(day)
      and on_record.is_reason(left.reason, day, @state, site_id, found)
  }

  prove every day in days {
    if on_record.is_sound(day, @state, site_id, found) {
      any used in screened.usable { used.date == day.date }
    } else {
      any left in screened.left_out { left.date == day.date }
    }
  }

  proof date_order.filter_keeps_order(
    screened.usable,
    used => used.date,
    used => used.date.year == @year,
  )
  screened.within(@year)
}

pub fn Survey.sample(self, site_id: Str) -> Sample {
  Sample { site_id, mode: @mode, days: @screen(site_id).usable }
}

// A counter's usable days depend only on its own unmarked days, and on which of their hours are in
// a long run of a number from 1 up. So that's the only way in which a marked day's counts matter.
pub proof fn marked_days_only_show_repeats(a: Survey, b: Survey, site_id: Str) {
  require a.mode == b.mode and a.year == b.year
  require identical(a.state.marks, b.state.marks)
  require every date: Date {
    on_record.is_marked(a.state, site_id, date)
      or on_record.counted(a.state, site_id, a.mode, date)
        == on_record.counted(b.state, site_id, a.mode, date)
  }

  require identical(
    on_record.ordinary_repeats(a.state, site_id, a.mode, a.year),
    on_record.ordinary_repeats(b.state, site_id, a.mode, a.year),
  )

  claim if a.sample(site_id) returns first {
    if b.sample(site_id) returns second { first == second }
  }

  same_ordinary_days(a.state, b.state, site_id, a.mode, a.first.through(a.last))
}

// They don't depend on what was counted at another site or in the other mode at all.
pub proof fn only_its_own_counts_matter(a: Survey, b: Survey, site_id: Str) {
  require a.mode == b.mode and a.year == b.year
  require identical(a.state.marks, b.state.marks)
  require every date: Date {
    on_record.counted(a.state, site_id, a.mode, date)
      == on_record.counted(b.state, site_id, a.mode, date)
  }

  claim if a.sample(site_id) returns first {
    if b.sample(site_id) returns second { first == second }
  }

  marked_days_only_show_repeats(a, b, site_id)
}

proof fn same_ordinary_days(a: State, b: State, site_id: Str, mode: Mode, dates: [Date]) {
  require every date in dates {
    on_record.is_marked(a, site_id, date) == on_record.is_marked(b, site_id, date)
      and (on_record.is_marked(a, site_id, date)
        or on_record.counted(a, site_id, mode, date) == on_record.counted(b, site_id, mode, date))
  }

  claim identical(
    on_record.ordinary_on(dates, a, site_id, mode),
    on_record.ordinary_on(dates, b, site_id, mode),
  )

  if dates.size > 0 {
    same_ordinary_days(a, b, site_id, mode, dates[..dates.size - 1])
  }
}

// The permanent counters. Those in `patchy` have too many gaps this year to lend their patterns.
pub data Network { profiles: List<Frozen<Profile>> = [], patchy: List<Sample> = [] }

pub fn Survey.network(self) -> Network {
  claim every found in result.profiles { on_record.is_profile(found, @state, @mode, @year) }

  // Every permanent counter lends its pattern, unless some kind of day has no usable traffic.
  claim every site_id: Text {
    if on_record.is_permanent(@state, site_id, @mode) {
      (any found in result.profiles { found.sample.site_id == site_id })
        or any sample in result.patchy { sample.site_id == site_id }
    }
  }

  claim every sample in result.patchy {
    on_record.is_permanent_sample(sample, @state, @mode, @year) and not has_every_kind(sample.days)
  }

  var network = Network {}
  for row in @state.sites.all() {
    if row.value().counter(@mode)?.kind != :permanent { continue }
    sample = @sample(row.key())
    match Profile.of(sample, @year) {
      some(profile) => network.profiles.push(Frozen.of(profile))
      none => network.patchy.push(sample)
    }
  }

  network
}

// What these counters saw in this survey's year, whichever year their profiles are from.
pub fn Survey.readings(self, profiles: [Frozen<Profile>]) -> Readings {
  claim on_record.are_readings(result, profiles, @state, @mode, @year)

  var readings = Readings.new()
  for at, profile in profiles {
    invariant on_record.are_readings(readings, profiles[..at], @state, @mode, @year)

    readings.add(@sample(profile.sample.site_id))
  }

  readings
}
