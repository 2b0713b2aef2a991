// Removes a day's counts, as when they were posted to the wrong site or day.
import error
import time { Date }
import ./model/site { Mode }
import ./on_record
import ./state { day_key, State }
import ./survey { Year }

spec fn unsticks(
  before: State,
  after: State,
  site_id: Str,
  mode: Mode,
  year: Year,
  date: Date,
) -> Bool {
  on_record.is_stuck(before, site_id, mode, year, date)
    and on_record.is_usable(after, site_id, mode, year, date)
}

pub fn remove(edit state: State, site_id: Str, mode: Mode, date: Date) {
  claim if succeeds {
    every year: Year {
      every other: Date { not unsticks(old state, state, site_id, mode, year, other) }
    }
  }

  key = day_key(site_id, mode, date)
  if not state.days.has(key) { fail error.not_found() }
  state.days.remove(key)
}
