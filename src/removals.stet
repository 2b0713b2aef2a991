// Removes a day's counts, as when they were posted to the wrong site or day.
import error
import time { Date }
import ./model/site { Mode }
import ./on_record
import ./sentences
import ./state { day_key, State }
import ./survey { Survey, Year }

spec fn unsticks(
  before: State,
  after: State,
  site_id: Str,
  mode: Mode,
  year: Year,
  date: Date,
) -> Bool {
  on_record.is_stuck(before, site_id, mode, year, date)
    and on_record.is_usable(after, site_id, mode, year, date)
}

// This may fail after it has removed the day, so the change that it's in has to fail too.
pub fn remove(edit state: State, site_id: Str, mode: Mode, date: Date, is_forced: Bool) {
  claim if succeeds and not is_forced {
    every year: Year {
      every other: Date { not unsticks(old state, state, site_id, mode, year, other) }
    }
  }

  // A stored day is only kept for that reason.
  claim if fails and on_record.counted(old state, site_id, mode, date) is not none {
    not is_forced and any year: Year {
      any other: Date { unsticks(old state, state, site_id, mode, year, other) }
    }
  }

  key = day_key(site_id, mode, date)
  if not state.days.has(key) { fail error.not_found() }
  before = copy state
  state.days.remove(key)
  if is_forced { return }

  // Only the years whose screening searches this date can be affected.
  prove every year: Year {
    on_record.is_searched(date, year)
      or identical(
        on_record.faults_at(before, site_id, mode, year),
        on_record.faults_at(state, site_id, mode, year),
      )
  }

  years = survey.years_that_search(date)
  for at, year in years {
    invariant every done in years[..at] {
      every other: Date { not unsticks(before, state, site_id, mode, done, other) }
    }

    (with_day, without_day) = (Survey(before, mode, year), Survey(state, mode, year))
    if first_unstuck(with_day, without_day, site_id) is some(unstuck) {
      fail error.conflict(
        "{sentences.date(unstuck)} is stuck, and would become usable without this day. To remove it anyway, add force=true",
        code: "would_unstick",
      )
    }
  }
}

fn first_unstuck(before: Survey, after: Survey, site_id: Str) -> Date? {
  proved require before.mode == after.mode and before.year == after.year

  claim match result {
    some(first) => unsticks(before.state, after.state, site_id, after.mode, after.year, first)
    none => every date: Date {
      not unsticks(before.state, after.state, site_id, after.mode, after.year, date)
    }
  }

  stuck = before.screen(site_id).left_out.filter(left => left.reason == :stuck)
  if stuck.is_empty() { return none }
  after.screen(site_id).usable.first_where(used => stuck.any(left => left.date == used.date))?.date
}
