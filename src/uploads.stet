// Files an upload's hours in the store, under their local days.
import error
import json { Json }
import time { Date }
import zone { Zone }
import ./counters
import ./model/counts { Count, CountedDay, Outcome, Slot }
import ./model/site { Mode, Slug }
import ./sentences
import ./state { day_key, Poster, State }

part proofs/uploads

pub const max_days = 366
pub const max_hours = max_days * 24

// How far a device's clock may run ahead of ours.
const clock_slack = 5m

// An incomplete hour has only some of its periods. It has no count, since their sum would treat the
// rest of the hour as an empty street.
pub type Hour = counted(Count) | incomplete | uncounted

pub type Series = List<Hour> where 1 <= it.size <= max_hours

// Consecutive hours from `start`.
pub data Upload { direction: Slug, start: Moment, hours: Series }

// These count hours. `incomplete` ones weren't accepted, and are only mentioned if there were any.
pub data Receipt is Json { added: Int, replaced: Int, unchanged: Int, incomplete: Int? }

fn Receipt.of(upload: Upload, outcomes: [Outcome]) -> Receipt {
  incomplete = upload.hours.count(hour => hour is :incomplete)
  Receipt {
    added: outcomes.count(outcome => outcome == :added),
    replaced: outcomes.count(outcome => outcome == :replaced),
    unchanged: outcomes.count(outcome => outcome == :unchanged),
    incomplete: if incomplete > 0 { incomplete } else { none },
  }
}

// One direction of one counter.
data Lane { site_id: Text, mode: Mode, direction: Size }

// One of an upload's counts, with the slot on the site's clock that it belongs in.
data SlottedCount { slot: Slot, count: Count }

// This may fail after it has filed some days, so the change that it's in has to fail too.
pub fn save(
  edit state: State,
  site_id: Str,
  mode: Mode,
  upload: Upload,
  poster: Poster,
  now: Moment,
) -> Receipt {
  claim if succeeds {
    (old state).sites.row(site_id) is some(stored)
      and stored.counter(mode)?.directions.find(upload.direction) is some(position)
      and upload.is_filed(
        Lane { site_id, mode, direction: position },
        stored.zone(),
        old state,
        state,
      )
  }

  (site, counter) = counters.find(state, site_id, mode)
  direction = error.check_field(
    "direction",
    counter.directions.find(upload.direction),
    "isn't one of this counter's",
  )

  (lane, zone) = (Lane { site_id, mode, direction }, site.zone())
  slotted = slotted_counts(upload, zone, now)
  outcomes = file(edit state, lane, counter.directions.size, slotted, poster)
  prove every item in slotted { lane.at(item.slot).count_in(state) == item.count }
  prove upload.is_filed(lane, zone, old state, state)
  Receipt.of(upload, outcomes)
}

// Files the counts a day at a time, and returns what became of each.
fn file(
  edit state: State,
  lane: Lane,
  directions: Size,
  slotted: [SlottedCount],
  poster: Poster,
) -> List<Outcome> {
  claim if succeeds { lane.has_filed(slotted, slotted, state) }
  claim lane.only_files(slotted, old state, state)

  var outcomes = List<Outcome>()
  days = slotted.chunks_by(item => item.slot.date)
  prove every of_day in days {
    every item in of_day { slotted.has(item) and item.slot.date == of_day[0].slot.date }
  }

  prove every item in slotted {
    any of_day in days { of_day.has(item) }
  }

  for done, of_day in days {
    // The earlier days are filed, and nothing else has changed.
    invariant every earlier in days[..done] { lane.has_filed(earlier, slotted, state) }
      and lane.only_files(slotted, old state, state)

    outcomes.append(file_day(edit state, lane, directions, of_day, poster))
  }

  outcomes
}

fn file_day(
  edit state: State,
  lane: Lane,
  directions: Size,
  of_day: [SlottedCount],
  poster: Poster,
) -> List<Outcome> {
  proved require every item in of_day { item.slot.date == of_day[0].slot.date }
  claim if succeeds { lane.has_filed(of_day, of_day, state) }
  claim lane.only_files(of_day, old state, state)

  Slot { date, day_length, .. } = of_day[0].slot
  key = day_key(lane.site_id, lane.mode, date)
  var day = state.days.get(key) else CountedDay.blank(directions, day_length)

  // This comes first, since adding an hour gives the poster a part in the day.
  may_replace = may_replace_counts(poster, day)
  outcomes = record_each(edit day, lane.direction, of_day, poster.name)
  if not may_replace and outcomes.has(:replaced) { fail not_your_counts(date) }
  state.days.put(key, day)
  outcomes
}

fn record_each(
  edit day: CountedDay,
  direction: Size,
  of_day: [SlottedCount],
  poster: Str,
) -> List<Outcome> {
  claim has_recorded(of_day, direction, old day, day)

  var outcomes = List<Outcome>()
  outcomes.reserve(of_day.size)
  for done, item in of_day {
    invariant has_recorded(of_day[..done], direction, old day, day)

    outcomes.push(day.record(direction, item.slot.hour, item.count, poster))
  }

  outcomes
}

// A planner may replace any count, and a source those of a day that it had a part in.
fn may_replace_counts(poster: Poster, day: CountedDay) -> Bool {
  poster.is_planner or day.posted_by.has(poster.name)
}

fn not_your_counts(date: Date) -> error.Error {
  error.conflict(
    "this source had no part in {sentences.date(date)}, so it can't change that day's counts",
    code: "not_your_counts",
  )
}

// An hour that isn't over is refused, since its count can only be partial, or a device's padding.
fn slotted_counts(upload: Upload, zone: Zone, now: Moment) -> List<SlottedCount> {
  claim if succeeds {
    every item in result {
      any index in 0..upload.hours.size { item.is_from(upload, index, zone) }
    }
  }

  claim if succeeds {
    every index, sent in upload.hours {
      sent is not :counted(_) or any item in result { item.is_from(upload, index, zone) }
    }
  }

  // No count overwrites another.
  claim if succeeds {
    every a in result {
      every b in result {
        a.slot.date != b.slot.date or a.slot.hour != b.slot.hour or a.count == b.count
      }
    }
  }

  error.check(upload.start >= Moment.epoch(), "counts can't start before 1970")
  var slotted = List<SlottedCount>()
  for index, sent in upload.hours {
    if sent is :uncounted { continue }
    start = upload.start + 1h * index
    error.check(
      start + 1h <= now + clock_slack,
      "the hour from {start} isn't over yet",
      code: "future_hour",
    )
    slot = counts.slot_at(zone, start) else fail error.bad_request(
      "{start} doesn't begin an hour of the site's day",
      code: "not_on_the_hour",
    )
    if sent is :counted(count) { slotted.push(SlottedCount { slot, count }) }
  }

  slotted
}
