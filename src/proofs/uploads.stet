// What the claims about filing an upload mean. None of this runs.
part of uploads

// An hour anywhere in the store.
data Place { lane: Lane, date: Date, hour: Size }

spec fn Lane.at(self, slot: Slot) -> Place {
  Place { lane: self, date: slot.date, hour: slot.hour }
}

spec fn Place.count_in(self, state: State) -> Count? {
  (try state.days.row((@lane.site_id, @lane.mode.name, @date))).count_at(@lane.direction, @hour)
}

spec fn Upload.slot(self, index: Size, zone: Zone) -> Slot? {
  counts.slot_at(zone, @start + 1h * index)
}

// Each count is stored at its own hour, just as it was sent. Every other hour is as it was, so a
// null erases nothing, and an hour that wasn't counted doesn't become 0.
spec fn Upload.is_filed(self, lane: Lane, zone: Zone, before: State, after: State) -> Bool {
  (every index, sent in @hours {
    if sent is :counted(count) {
      @slot(index, zone) is some(slot) and lane.at(slot).count_in(after) == count
    }
  })
    and every place: Place {
      place.count_in(after) == place.count_in(before) or any index, sent in @hours {
        sent is :counted(_) and @slot(index, zone) is some(slot) and place == lane.at(slot)
      }
    }
}

spec fn SlottedCount.is_from(self, upload: Upload, index: Size, zone: Zone) -> Bool {
  upload.hours.get(index) == some(Hour.counted(@count)) and upload.slot(index, zone) == @slot
}

spec fn Lane.has_count_for(self, slotted: [SlottedCount], place: Place, count: Count?) -> Bool {
  any item in slotted { place == @at(item.slot) and count == item.count }
}

spec fn Lane.has_filed(self, done: [SlottedCount], slotted: [SlottedCount], state: State) -> Bool {
  every item in done {
    @has_count_for(slotted, @at(item.slot), @at(item.slot).count_in(state))
  }
}

spec fn Lane.only_files(self, slotted: [SlottedCount], before: State, after: State) -> Bool {
  every place: Place {
    place.count_in(after) == place.count_in(before)
      or @has_count_for(slotted, place, place.count_in(after))
  }
}

// An hour that any of these counts is for now has one of them, and every other is as it was.
spec fn has_recorded(
  slotted: [SlottedCount],
  direction: Size,
  before: CountedDay,
  after: CountedDay,
) -> Bool {
  every d: Size {
    every h: Size {
      if d == direction and slotted.any(item => item.slot.hour == h) {
        any item in slotted { item.slot.hour == h and after.count_at(d, h) == item.count }
      } else {
        after.count_at(d, h) == before.count_at(d, h)
      }
    }
  }
}
