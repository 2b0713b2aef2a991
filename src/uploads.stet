// Files an upload's hours in the store, under their local days.
import error
import json { Json }
import time { Date }
import zone { Zone }
import ./model/counts { Count, CountedDay, Slot }
import ./model/site { Mode, Slug }
import ./sentences
import ./state { day_key, Poster, State }

pub const max_days = 366
pub const max_hours = max_days * 24

// How far a device's clock may run ahead of ours.
const clock_slack = 5m

// An incomplete hour has only some of its periods. It has no count, since their sum would treat the
// rest of the hour as an empty street.
pub type Hour = counted(Count) | incomplete | uncounted

pub type Series = List<Hour> where 1 <= it.size <= max_hours

// Consecutive hours from `start`.
pub data Upload { direction: Slug, start: Moment, hours: Series }

// These count hours. `incomplete` ones weren't accepted, and are only mentioned if there were any.
pub data Receipt is Json {
  added: Int = 0,
  replaced: Int = 0,
  unchanged: Int = 0,
  incomplete: Int? = none,
}

// One direction of one counter.
data Lane { site_id: Text, mode: Mode, direction: Size }

// An hour anywhere in the store.
data Place { lane: Lane, date: Date, hour: Size }

spec fn Lane.at(self, slot: Slot) -> Place {
  Place { lane: self, date: slot.date, hour: slot.hour }
}

spec fn Place.count_in(self, state: State) -> Count? {
  (try state.days.row((@lane.site_id, @lane.mode.name, @date))).count_at(@lane.direction, @hour)
}

spec fn Upload.slot(self, index: Size, zone: Zone) -> Slot? {
  counts.slot_at(zone, @start + 1h * index)
}

// Each count is stored at its own hour, just as it was sent. Every other hour is as it was, so a
// null erases nothing, and an hour that wasn't counted doesn't become 0.
spec fn Upload.is_filed(self, lane: Lane, zone: Zone, before: State, after: State) -> Bool {
  (every index, sent in @hours {
    if sent is :counted(count) {
      @slot(index, zone) is some(slot) and lane.at(slot).count_in(after) == count
    }
  })
    and every place: Place {
      place.count_in(after) == place.count_in(before) or any index, sent in @hours {
        sent is :counted(_) and @slot(index, zone) is some(slot) and place == lane.at(slot)
      }
    }
}

// This may fail after it has filed some days, so the change that it's in has to fail too.
pub fn save(
  edit state: State,
  site_id: Str,
  mode: Mode,
  upload: Upload,
  poster: Poster,
  now: Moment,
) -> Receipt {
  claim if succeeds {
    (old state).sites.row(site_id) is some(stored)
      and stored.counter(mode)?.directions.find(upload.direction) is some(position)
      and upload.is_filed(
        Lane { site_id, mode, direction: position },
        stored.zone(),
        old state,
        state,
      )
  }

  site = error.found(state.sites.get(site_id))
  counter = error.found(site.counter(mode))
  direction = error.check_field(
    "direction",
    counter.directions.find(upload.direction),
    "isn't one of this counter's",
  )

  (lane, zone) = (Lane { site_id, mode, direction }, site.zone())
  readings = readings_in(upload, zone, now)
  receipt = file(edit state, lane, counter.directions.size, readings, poster)
  prove every reading in readings { lane.at(reading.slot).count_in(state) == reading.count }
  prove upload.is_filed(lane, zone, old state, state)
  incomplete = upload.hours.count(hour => hour is :incomplete)
  if incomplete > 0 { Receipt { ..receipt, incomplete } } else { receipt }
}

data Reading { slot: Slot, count: Count }

spec fn Lane.has_read(self, readings: [Reading], place: Place, count: Count?) -> Bool {
  any reading in readings { place == @at(reading.slot) and count == reading.count }
}

spec fn Lane.has_filed(self, done: [Reading], readings: [Reading], state: State) -> Bool {
  every reading in done {
    @has_read(readings, @at(reading.slot), @at(reading.slot).count_in(state))
  }
}

spec fn Lane.only_files(self, readings: [Reading], before: State, after: State) -> Bool {
  every place: Place {
    place.count_in(after) == place.count_in(before)
      or @has_read(readings, place, place.count_in(after))
  }
}

fn file(
  edit state: State,
  lane: Lane,
  directions: Size,
  readings: [Reading],
  poster: Poster,
) -> Receipt {
  claim if succeeds { lane.has_filed(readings, readings, state) }
  claim lane.only_files(readings, old state, state)

  var receipt = Receipt {}
  runs = readings.chunks_by(reading => reading.slot.date)
  prove every run in runs {
    every reading in run {
      readings.has(reading) and reading.slot.date == run[0].slot.date
    }
  }

  prove every reading in readings {
    any run in runs { run.has(reading) }
  }

  for done, of_day in runs {
    // The earlier days are filed, and nothing else has changed.
    invariant every run in runs[..done] { lane.has_filed(run, readings, state) }
      and lane.only_files(readings, old state, state)

    Slot { date, day_length, .. } = of_day[0].slot
    key = day_key(lane.site_id, lane.mode, date)
    var day = state.days.get(key) else CountedDay.blank(directions, day_length)

    // This comes first, since adding an hour gives the poster a part in the day.
    may_replace = poster.is_planner or day.posted_by.has(poster.name)
    for at, reading in of_day {
      invariant every earlier in of_day[..at] {
        lane.has_read(
          readings,
          lane.at(earlier.slot),
          day.count_at(lane.direction, earlier.slot.hour),
        )
      }

      invariant every place: Place {
        count = day.count_at(place.lane.direction, place.hour)
        if day_key(place.lane.site_id, place.lane.mode, place.date) == key {
          count == place.count_in(state) or lane.has_read(readings, place, count)
        }
      }

      match day.record(lane.direction, reading.slot.hour, reading.count, poster.name) {
        :added => receipt.added += 1
        :replaced if may_replace => receipt.replaced += 1
        :replaced => fail error.conflict(
          "this source had no part in {sentences.date(date)}, so it can't change that day's counts",
          code: "not_your_counts",
        )
        :unchanged => receipt.unchanged += 1
      }
    }

    state.days.put(key, day)
  }

  receipt
}

spec fn Reading.is_from(self, upload: Upload, index: Size, zone: Zone) -> Bool {
  upload.hours.get(index) == some(Hour.counted(@count)) and upload.slot(index, zone) == @slot
}

// An hour that isn't over is refused, since its count can only be partial, or a device's padding.
fn readings_in(upload: Upload, zone: Zone, now: Moment) -> List<Reading> {
  claim if succeeds {
    every reading in result {
      any index in 0..upload.hours.size { reading.is_from(upload, index, zone) }
    }
  }

  claim if succeeds {
    every index, sent in upload.hours {
      sent is not :counted(_) or any reading in result { reading.is_from(upload, index, zone) }
    }
  }

  // No reading overwrites another.
  claim if succeeds {
    every a in result {
      every b in result {
        a.slot.date != b.slot.date or a.slot.hour != b.slot.hour or a.count == b.count
      }
    }
  }

  error.check(upload.start >= Moment.epoch(), "counts can't start before 1970")
  var readings = List<Reading>()
  for index, sent in upload.hours {
    if sent is :uncounted { continue }
    start = upload.start + 1h * index
    error.check(
      start + 1h <= now + clock_slack,
      "the hour from {start} isn't over yet",
      code: "future_hour",
    )
    slot = counts.slot_at(zone, start) else fail error.bad_request(
      "{start} doesn't begin an hour of the site's day",
      code: "not_on_the_hour",
    )
    if sent is :counted(count) { readings.push(Reading { slot, count }) }
  }

  readings
}
