// What the store holds about a counter, in the terms that claims use. None of this runs, and it
// reads the tables by itself, so that a slip in survey.stet can't hide here too.
import time { Date }
import ./method/daily { Readings }
import ./method/date_order { dates_rise }
import ./method/groups { Group }
import ./method/profile { Profile, Sample }
import ./method/screening { Flaw, LeftOutDay, UsableDay, has_every_hour, is_faulty, is_whole_sum }
import ./method/faults { CountedHour, Faults }
import ./model/counts { DatedCounts }
import ./model/mark { Mark, Reason }
import ./model/site { Mode }
import ./state { State }
import ./survey { Year }

pub spec fn covers(mark: Mark, site_id: Str, date: Date) -> Bool {
  mark.from <= date <= mark.through and (mark.site is none or mark.site == site_id)
}

pub spec fn is_marked(state: State, site_id: Str, date: Date) -> Bool {
  any id: Text {
    state.marks.row(id) is some(mark) and covers(mark, site_id, date)
  }
}

pub spec fn is_marked_as(reason: Reason, state: State, site_id: Str, date: Date) -> Bool {
  any id: Text {
    state.marks.row(id) is some(mark) and covers(mark, site_id, date) and mark.reason == reason
  }
}

pub spec fn counted(state: State, site_id: Str, mode: Mode, date: Date) -> DatedCounts? {
  DatedCounts { date, counts: try state.days.row((site_id, mode.name, date)) }
}

// The year and a week on either side, which are searched for faults.
spec fn searched_dates(year: Year) -> List<Date> {
  (first, last) =
    (Date { year: year - 1, month: 12, day: 25 }, Date { year: year + 1, month: 1, day: 7 })
  first.through(last)
}

pub spec fn is_searched(date: Date, year: Year) -> Bool { searched_dates(year).has(date) }

pub spec fn ordinary_days(state: State, site_id: Str, mode: Mode, year: Year) -> List<DatedCounts> {
  ordinary_on(searched_dates(year), state, site_id, mode)
}

pub spec fn ordinary_on(
  dates: [Date],
  state: State,
  site_id: Str,
  mode: Mode,
) -> List<DatedCounts> {
  dates
    .filter_map(date => counted(state, site_id, mode, date))
    .filter(day => not is_marked(state, site_id, day.date))
}

// The unmarked hours that are in a long run of a number from 1 up, whose other hours may be marked.
pub spec fn ordinary_repeats(
  state: State,
  site_id: Str,
  mode: Mode,
  year: Year,
) -> List<CountedHour> {
  days = searched_dates(year).filter_map(date => counted(state, site_id, mode, date))
  faults.long_repeats(days).filter(hour => not is_marked(state, site_id, hour.date))
}

pub spec fn faults_at(state: State, site_id: Str, mode: Mode, year: Year) -> Faults {
  Faults.of(ordinary_days(state, site_id, mode, year), ordinary_repeats(state, site_id, mode, year))
}

pub spec fn is_sound(day: DatedCounts, state: State, site_id: Str, found: Faults) -> Bool {
  has_every_hour(day) and not is_marked(state, site_id, day.date) and not is_faulty(day.date, found)
}

// Whether these are the counter's sound days in that year, each once, with the totals of its
// counts.
pub spec fn are_usable(
  days: [UsableDay],
  state: State,
  site_id: Str,
  mode: Mode,
  year: Year,
) -> Bool {
  opaque

  found = faults_at(state, site_id, mode, year)
  dates_rise(days, used => used.date)
    and (every used in days {
      used.date.year == year
        and counted(state, site_id, mode, used.date) is some(day)
        and is_sound(day, state, site_id, found)
        and is_whole_sum(used, day)
    })
    and every date: Date {
      if date.year == year
          and counted(state, site_id, mode, date) is some(day)
          and is_sound(day, state, site_id, found) {
        any used in days { used.date == date }
      }
    }
}

// Whether these are its other counted days in that year, each with its true reason.
pub spec fn are_left_out(
  days: [LeftOutDay],
  state: State,
  site_id: Str,
  mode: Mode,
  year: Year,
) -> Bool {
  opaque

  found = faults_at(state, site_id, mode, year)
  (every left in days {
    left.date.year == year
      and counted(state, site_id, mode, left.date) is some(day)
      and is_reason(left.reason, day, state, site_id, found)
  })
    and every date: Date {
      if date.year == year
          and counted(state, site_id, mode, date) is some(day)
          and not is_sound(day, state, site_id, found) {
        any left in days { left.date == date }
      }
    }
}

pub spec fn is_reason(
  reason: Flaw,
  day: DatedCounts,
  state: State,
  site_id: Str,
  found: Faults,
) -> Bool {
  is_ordinary = not is_marked(state, site_id, day.date)
  match reason {
    :closure => is_marked_as(:closure, state, site_id, day.date)
    :festival => is_marked_as(:festival, state, site_id, day.date)
    :stuck => is_ordinary and found.stuck.has(day.date)
    :spike => is_ordinary and not found.stuck.has(day.date) and found.spiked.has(day.date)
    :missing_hours => is_ordinary and not is_faulty(day.date, found) and not has_every_hour(day)
  }
}

// Whether that year's reports use this date.
pub spec fn is_usable(state: State, site_id: Str, mode: Mode, year: Year, date: Date) -> Bool {
  date.year == year
    and counted(state, site_id, mode, date) is some(day)
    and is_sound(day, state, site_id, faults_at(state, site_id, mode, year))
}

// Whether they leave it out as stuck.
pub spec fn is_stuck(state: State, site_id: Str, mode: Mode, year: Year, date: Date) -> Bool {
  date.year == year
    and counted(state, site_id, mode, date) is some(day)
    and is_reason(:stuck, day, state, site_id, faults_at(state, site_id, mode, year))
}

pub spec fn is_permanent(state: State, site_id: Str, mode: Mode) -> Bool {
  state.sites.row(site_id) is some(site) and match mode {
    :bicycle => site.bicycle?.kind == :permanent
    :vehicle => site.vehicle?.kind == :permanent
  }
}

// Whether it has the usable days of one of this mode's permanent counters.
pub spec fn is_permanent_sample(sample: Sample, state: State, mode: Mode, year: Year) -> Bool {
  sample.mode == mode
    and is_permanent(state, sample.site_id, mode)
    and are_usable(sample.days, state, sample.site_id, mode, year)
}

// A Profile's own claim says that its numbers come from its sample.
pub spec fn is_profile(profile: Profile, state: State, mode: Mode, year: Year) -> Bool {
  profile.year == year and is_permanent_sample(profile.sample, state, mode, year)
}

// A Group's own claims say that its factors and its shape come from its members.
pub spec fn is_group(group: Group, state: State, mode: Mode, year: Year) -> Bool {
  group.mode == mode and group.members.size > 0 and every member in group.members {
    is_profile(member, state, mode, year) and member.shape.pattern() == group.pattern
  }
}

// Whether the readings have just this counter's sound days in that year, with their totals.
pub spec fn are_readings_at(
  readings: Readings,
  state: State,
  site_id: Str,
  mode: Mode,
  year: Year,
) -> Bool {
  any sample: Sample {
    sample.site_id == site_id
      and are_usable(sample.days, state, site_id, mode, year)
      and readings.has_just(sample)
  }
}

pub spec fn are_readings(
  readings: Readings,
  sites: [Frozen<Profile>],
  state: State,
  mode: Mode,
  year: Year,
) -> Bool {
  every site in sites {
    are_readings_at(readings, state, site.sample.site_id, mode, year)
  }
}
