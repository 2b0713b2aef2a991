// Reads one mode's counts for one year out of the store, for the method. Nothing that's worked out
// from them is saved, so a new mark or a corrected count shows in the next reply.
import time { Date }
import ./method/daily { Readings }
import ./method/date_order { dates_rise }
import ./method/faults
import ./method/profile { Profile, Sample, has_every_kind }
import ./method/screening { Screened }
import ./model/counts { DatedCounts }
import ./model/mark { Mark }
import ./model/site { Mode }
import ./on_record
import ./state { day_key, State }

part proofs/survey

pub type Year = Int where 1970 <= it <= 9998

// The first and last dates that a year's screening sees. A counter may stick over New Year, so they
// take in a week of the years on either side.
fn searched_span(year: Year) -> (Date, Date) {
  (Date { year: year - 1, month: 12, day: 25 }, Date { year: year + 1, month: 1, day: 7 })
}

// The years whose screening a count on this date could sway, earliest first.
pub fn years_that_search(date: Date) -> List<Year> {
  claim every year: Year { result.has(year) == on_record.is_searched(date, year) }

  // A span reaches no further than the years next to its own.
  [date.year - 1, date.year, date.year + 1].filter_map(year => Year.of(year)).filter(year => {
    (first, last) = searched_span(year)
    first <= date <= last
  })
}

pub type Survey {
  pub readonly state: read State,
  pub readonly mode: Mode,
  pub readonly year: Year,
  first: Date,
  last: Date,
  marks: List<Mark>,
}
  claim @first == Date { year: @year - 1, month: 12, day: 25 }
  claim @last == Date { year: @year + 1, month: 1, day: 7 }
  // It has just the stored marks that touch those days.
  claim every mark in @marks {
    any id: Text { @state.marks.row(id) == mark }
  }
  claim every id: Text {
    if @state.marks.row(id) is some(mark) {
      mark.through < @first or @last < mark.from or @marks.has(mark)
    }
  }

pub fn Survey.new(state: State, mode: Mode, year: Year) -> Survey {
  claim identical(result.state, state) and result.mode == mode and result.year == year

  (first, last) = searched_span(year)
  marks = state.marks.all().values().filter(mark => mark.from <= last and first <= mark.through)
  Survey { state, mode, year, first, last, marks }
}

// This looks up each date, since a proof can't tell which dates a walk between two keys covers.
fn Survey.days_at(self, site_id: Str) -> List<DatedCounts> {
  claim identical(
    result,
    @first.through(@last).filter_map(date => on_record.counted(@state, site_id, @mode, date)),
  )
  claim dates_rise(result, day => day.date)

  dates = @first.through(@last)
  proof date_order.filter_map_keeps_order(
    dates,
    date => date,
    date => on_record.counted(@state, site_id, @mode, date),
    day => day.date,
  )
  dates.filter_map(date => DatedCounts {
    date,
    counts: try @state.days.get(day_key(site_id, @mode, date)),
  })
}

fn Survey.marks_at(self, site_id: Str) -> List<Mark> {
  claim every mark in result {
    (mark.site is none or mark.site == site_id) and any id: Text { @state.marks.row(id) == mark }
  }

  claim every date: Date {
    if @first <= date <= @last {
      screening.is_marked(date, result) == on_record.is_marked(@state, site_id, date)
    }
  }

  @marks.filter(mark => mark.site is none or mark.site == site_id)
}

pub fn Survey.screen(self, site_id: Str) -> Screened {
  claim on_record.are_usable(result.usable, @state, site_id, @mode, @year)
  claim on_record.are_left_out(result.left_out, @state, site_id, @mode, @year)
  claim result.usable
    == screening.usable_among(
      on_record.ordinary_days(@state, site_id, @mode, @year),
      on_record.ordinary_repeats(@state, site_id, @mode, @year),
    ).filter(used => used.date.year == @year)

  (days, marks) = (@days_at(site_id), @marks_at(site_id))
  screened = screening.screen(days, marks)
  proof screening_is_on_record(self, site_id, days, marks, screened)
  proof date_order.filter_keeps_order(
    screened.usable,
    used => used.date,
    used => used.date.year == @year,
  )
  screened.within(@year)
}

pub fn Survey.sample(self, site_id: Str) -> Sample {
  Sample { site_id, mode: @mode, days: @screen(site_id).usable }
}

// The permanent counters. Those in `patchy` have too many gaps this year to lend their patterns.
pub data Network { profiles: List<Frozen<Profile>> = [], patchy: List<Sample> = [] }

pub fn Survey.network(self) -> Network {
  claim every found in result.profiles { on_record.is_profile(found, @state, @mode, @year) }

  // Every permanent counter lends its pattern, unless some kind of day has no usable traffic.
  claim every site_id: Text {
    if on_record.is_permanent(@state, site_id, @mode) {
      (any found in result.profiles { found.sample.site_id == site_id })
        or any sample in result.patchy { sample.site_id == site_id }
    }
  }

  claim every sample in result.patchy {
    on_record.is_permanent_sample(sample, @state, @mode, @year) and not has_every_kind(sample.days)
  }

  var network = Network {}
  for row in @state.sites.all() {
    if row.value().counter(@mode)?.kind != :permanent { continue }
    sample = @sample(row.key())
    match Profile.of(sample, @year) {
      some(profile) => network.profiles.push(Frozen.of(profile))
      none => network.patchy.push(sample)
    }
  }

  network
}

// What these counters saw in this survey's year, whichever year their profiles are from.
pub fn Survey.readings(self, profiles: [Frozen<Profile>]) -> Readings {
  claim on_record.are_readings(result, profiles, @state, @mode, @year)

  var readings = Readings.new()
  for at, profile in profiles {
    invariant on_record.are_readings(readings, profiles[..at], @state, @mode, @year)

    readings.add(@sample(profile.sample.site_id))
  }

  readings
}
