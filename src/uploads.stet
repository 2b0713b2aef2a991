// Files an upload's hours in the store, under their local days.
import error
import json { Json }
import time { Date }
import zone { Zone }
import ./model/counts { Count, CountedDay, Slot }
import ./model/site { Mode, Slug }
import ./sentences
import ./state { day_key, Poster, State }

part proofs/uploads

pub const max_days = 366
pub const max_hours = max_days * 24

// How far a device's clock may run ahead of ours.
const clock_slack = 5m

// An incomplete hour has only some of its periods. It has no count, since their sum would treat the
// rest of the hour as an empty street.
pub type Hour = counted(Count) | incomplete | uncounted

pub type Series = List<Hour> where 1 <= it.size <= max_hours

// Consecutive hours from `start`.
pub data Upload { direction: Slug, start: Moment, hours: Series }

// These count hours. `incomplete` ones weren't accepted, and are only mentioned if there were any.
pub data Receipt is Json {
  added: Int = 0,
  replaced: Int = 0,
  unchanged: Int = 0,
  incomplete: Int? = none,
}

// One direction of one counter.
data Lane { site_id: Text, mode: Mode, direction: Size }

// One of an upload's counts, with the slot on the site's clock that it belongs in.
data SlottedCount { slot: Slot, count: Count }

// This may fail after it has filed some days, so the change that it's in has to fail too.
pub fn save(
  edit state: State,
  site_id: Str,
  mode: Mode,
  upload: Upload,
  poster: Poster,
  now: Moment,
) -> Receipt {
  claim if succeeds {
    (old state).sites.row(site_id) is some(stored)
      and stored.counter(mode)?.directions.find(upload.direction) is some(position)
      and upload.is_filed(
        Lane { site_id, mode, direction: position },
        stored.zone(),
        old state,
        state,
      )
  }

  site = error.found(state.sites.get(site_id))
  counter = error.found(site.counter(mode))
  direction = error.check_field(
    "direction",
    counter.directions.find(upload.direction),
    "isn't one of this counter's",
  )

  (lane, zone) = (Lane { site_id, mode, direction }, site.zone())
  slotted = slotted_counts(upload, zone, now)
  receipt = file(edit state, lane, counter.directions.size, slotted, poster)
  prove every item in slotted { lane.at(item.slot).count_in(state) == item.count }
  prove upload.is_filed(lane, zone, old state, state)
  incomplete = upload.hours.count(hour => hour is :incomplete)
  if incomplete > 0 { Receipt { ..receipt, incomplete } } else { receipt }
}

fn file(
  edit state: State,
  lane: Lane,
  directions: Size,
  slotted: [SlottedCount],
  poster: Poster,
) -> Receipt {
  claim if succeeds { lane.has_filed(slotted, slotted, state) }
  claim lane.only_files(slotted, old state, state)

  var receipt = Receipt {}
  runs = slotted.chunks_by(item => item.slot.date)
  prove every run in runs {
    every item in run { slotted.has(item) and item.slot.date == run[0].slot.date }
  }

  prove every item in slotted {
    any run in runs { run.has(item) }
  }

  for done, of_day in runs {
    // The earlier days are filed, and nothing else has changed.
    invariant every run in runs[..done] { lane.has_filed(run, slotted, state) }
      and lane.only_files(slotted, old state, state)

    Slot { date, day_length, .. } = of_day[0].slot
    key = day_key(lane.site_id, lane.mode, date)
    var day = state.days.get(key) else CountedDay.blank(directions, day_length)

    // This comes first, since adding an hour gives the poster a part in the day.
    may_replace = poster.is_planner or day.posted_by.has(poster.name)
    for at, item in of_day {
      invariant every earlier in of_day[..at] {
        lane.has_count_for(
          slotted,
          lane.at(earlier.slot),
          day.count_at(lane.direction, earlier.slot.hour),
        )
      }

      invariant every place: Place {
        count = day.count_at(place.lane.direction, place.hour)
        if day_key(place.lane.site_id, place.lane.mode, place.date) == key {
          count == place.count_in(state) or lane.has_count_for(slotted, place, count)
        }
      }

      match day.record(lane.direction, item.slot.hour, item.count, poster.name) {
        :added => receipt.added += 1
        :replaced if may_replace => receipt.replaced += 1
        :replaced => fail error.conflict(
          "this source had no part in {sentences.date(date)}, so it can't change that day's counts",
          code: "not_your_counts",
        )
        :unchanged => receipt.unchanged += 1
      }
    }

    state.days.put(key, day)
  }

  receipt
}

// An hour that isn't over is refused, since its count can only be partial, or a device's padding.
fn slotted_counts(upload: Upload, zone: Zone, now: Moment) -> List<SlottedCount> {
  claim if succeeds {
    every item in result {
      any index in 0..upload.hours.size { item.is_from(upload, index, zone) }
    }
  }

  claim if succeeds {
    every index, sent in upload.hours {
      sent is not :counted(_) or any item in result { item.is_from(upload, index, zone) }
    }
  }

  // No count overwrites another.
  claim if succeeds {
    every a in result {
      every b in result {
        a.slot.date != b.slot.date or a.slot.hour != b.slot.hour or a.count == b.count
      }
    }
  }

  error.check(upload.start >= Moment.epoch(), "counts can't start before 1970")
  var slotted = List<SlottedCount>()
  for index, sent in upload.hours {
    if sent is :uncounted { continue }
    start = upload.start + 1h * index
    error.check(
      start + 1h <= now + clock_slack,
      "the hour from {start} isn't over yet",
      code: "future_hour",
    )
    slot = counts.slot_at(zone, start) else fail error.bad_request(
      "{start} doesn't begin an hour of the site's day",
      code: "not_on_the_hour",
    )
    if sent is :counted(count) { slotted.push(SlottedCount { slot, count }) }
  }

  slotted
}
