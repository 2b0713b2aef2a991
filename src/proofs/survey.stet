// The lemmas that tie a survey's screening to the store. None of this runs.
part of survey

// `screening.screen` makes its claims about the lists that it's given. This puts them in the
// store's terms, for all the days that are searched, including those outside the year.
proof fn screening_is_on_record(
  survey: Survey,
  site_id: Str,
  days: [DatedCounts],
  marks: [Mark],
  screened: Screened,
) {
  require identical(days, survey.days_at(site_id)) and identical(marks, survey.marks_at(site_id))
  require identical(screened, screening.screen(days, marks))

  spec state = survey.state
  spec mode = survey.mode
  spec year = survey.year
  claim screened.usable == screening.usable_among(
    on_record.ordinary_days(state, site_id, mode, year),
    on_record.ordinary_repeats(state, site_id, mode, year),
  )

  spec found = on_record.faults_at(state, site_id, mode, year)
  claim every used in screened.usable {
    on_record.counted(state, site_id, mode, used.date) is some(day)
      and on_record.is_sound(day, state, site_id, found)
      and screening.is_whole_sum(used, day)
  }

  claim every left in screened.left_out {
    on_record.counted(state, site_id, mode, left.date) is some(day)
      and on_record.is_reason(left.reason, day, state, site_id, found)
  }

  claim every date: Date {
    if date.year == year and on_record.counted(state, site_id, mode, date) is some(day) {
      if on_record.is_sound(day, state, site_id, found) {
        any used in screened.usable { used.date == date }
      } else {
        any left in screened.left_out { left.date == date }
      }
    }
  }

  reads_are_on_record(survey, site_id, days, marks)
}

// What a survey hands to the screening is what the store holds for that site.
proof fn reads_are_on_record(survey: Survey, site_id: Str, days: [DatedCounts], marks: [Mark]) {
  require identical(days, survey.days_at(site_id)) and identical(marks, survey.marks_at(site_id))

  spec state = survey.state
  spec mode = survey.mode
  spec year = survey.year
  claim every day in days {
    survey.first <= day.date <= survey.last
      and on_record.counted(state, site_id, mode, day.date) == day
  }

  claim every date: Date {
    if date.year == year and on_record.counted(state, site_id, mode, date) is some(day) {
      days.has(day)
    }
  }

  claim identical(
    days.filter(day => not screening.is_marked(day.date, marks)),
    on_record.ordinary_days(state, site_id, mode, year),
  )

  spec repeats = faults.long_repeats(days)
  claim identical(
    repeats.filter(hour => not screening.is_marked(hour.date, marks)),
    on_record.ordinary_repeats(state, site_id, mode, year),
  )

  filter_same(
    days,
    day => not screening.is_marked(day.date, marks),
    day => not on_record.is_marked(state, site_id, day.date),
  )
}

// A counter's usable days depend only on its own unmarked days, and on which of their hours are in
// a long run of a number from 1 up. So that's the only way in which a marked day's counts matter.
// The lemma of this name in screening.stet says so of two lists of days. This one says it of two
// stores, so it also covers how a survey picks a site's days and marks.
pub proof fn marked_days_only_show_repeats(a: Survey, b: Survey, site_id: Str) {
  require a.mode == b.mode and a.year == b.year
  require identical(a.state.marks, b.state.marks)
  require every date: Date {
    on_record.is_marked(a.state, site_id, date)
      or on_record.counted(a.state, site_id, a.mode, date)
        == on_record.counted(b.state, site_id, a.mode, date)
  }

  require identical(
    on_record.ordinary_repeats(a.state, site_id, a.mode, a.year),
    on_record.ordinary_repeats(b.state, site_id, a.mode, a.year),
  )

  claim if a.sample(site_id) returns first {
    if b.sample(site_id) returns second { first == second }
  }

  same_ordinary_days(a.state, b.state, site_id, a.mode, a.first.through(a.last))
}

// They don't depend on what was counted at another site or in the other mode at all.
pub proof fn only_its_own_counts_matter(a: Survey, b: Survey, site_id: Str) {
  require a.mode == b.mode and a.year == b.year
  require identical(a.state.marks, b.state.marks)
  require every date: Date {
    on_record.counted(a.state, site_id, a.mode, date)
      == on_record.counted(b.state, site_id, a.mode, date)
  }

  claim if a.sample(site_id) returns first {
    if b.sample(site_id) returns second { first == second }
  }

  marked_days_only_show_repeats(a, b, site_id)
}

proof fn same_ordinary_days(a: State, b: State, site_id: Str, mode: Mode, dates: [Date]) {
  require every date in dates {
    on_record.is_marked(a, site_id, date) == on_record.is_marked(b, site_id, date)
      and (on_record.is_marked(a, site_id, date)
        or on_record.counted(a, site_id, mode, date) == on_record.counted(b, site_id, mode, date))
  }

  claim identical(
    on_record.ordinary_on(dates, a, site_id, mode),
    on_record.ordinary_on(dates, b, site_id, mode),
  )

  if dates.size > 0 {
    same_ordinary_days(a, b, site_id, mode, dates[..dates.size - 1])
  }
}
