// Hourly counts, which are kept by the day on the site's own clock.
import time { Date }
import zone { Zone }
import ./site { max_directions }

// A busy motorway carries about 12,000 vehicles an hour each way.
pub type Count = u32 where it <= 100_000

// A day has more or fewer than 24 hours when the clocks change.
pub type DayLength = Int where 22 <= it <= 26

// One direction's counts, from midnight on. An hour that nobody counted is none, and never 0.
pub type Hours = List<Count?> where 22 <= it.size <= 26

pub type HoursByDirection = List<Hours> where 1 <= it.size <= max_directions

// One mode at one site on one day. It has every direction of the site's counter, in that order,
// including any that hasn't reported.
pub data CountedDay { directions: HoursByDirection, posted_by: List<Text> = [] }

pub data DatedCounts { date: Date, counts: CountedDay }

pub fn CountedDay.blank(directions: Size, length: DayLength) -> CountedDay {
  require 1 <= directions <= max_directions

  claim every d: Size {
    every h: Size { result.count_at(d, h) is none }
  }

  hours: Hours = List<Count?>.filled(length, none)
  CountedDay { directions: List.filled(directions, hours) }
}

// Where an hour falls. `hour` is the time since midnight, which isn't the clock's once it changes.
pub data Slot { date: Date, hour: Size, day_length: DayLength }

// Returns none unless `start` begins an hour on the zone's clock. That's so for all of a day on
// which the clocks change by part of an hour.
pub fn slot_at(zone: Zone, start: Moment) -> Slot? {
  // So two hours never share a slot.
  claim if result is some(slot) { start == zone.start_of_day(slot.date) + 1h * slot.hour }

  date = zone.to_local(start).date
  midnight = zone.start_of_day(date)
  next_midnight = zone.start_of_day(try date.plus_days(1))
  day_length = try DayLength.of(try whole_hours(next_midnight - midnight))
  hour = try whole_hours(start - midnight)
  if 0 <= hour < day_length { Slot { date, hour, day_length } } else { none }
}

fn whole_hours(span: Duration) -> Int? {
  hours = span.seconds() / 3600
  if 1h * hours == span { hours } else { none }
}

pub spec fn CountedDay.count_at(self, direction: Int, hour: Int) -> Count? {
  try (try @directions.get(direction)).get(hour)
}

// For the rule that an hour that was counted stays counted. Its count may have changed.
pub fn CountedDay.loses_no_hour_of(self, earlier: CountedDay) -> Bool {
  @keeps_each_hour(earlier, (_, _) => true)
}

// For the rule that a source only changes counts on days that it had a part in. Adding hours isn't
// changing a count.
pub fn CountedDay.changes_no_count_of(self, earlier: CountedDay) -> Bool {
  @keeps_each_hour(earlier, (was, now) => was == now)
}

// Whether each of `earlier`'s counted hours still has a count, and one that `is_allowed`.
fn CountedDay.keeps_each_hour(
  self,
  earlier: CountedDay,
  is_allowed: fn(Count, Count) -> Bool,
) -> Bool {
  for direction, hours in earlier.directions {
    for hour, count in hours {
      was = count else continue
      some(some(now)) = @directions.get(direction)?.get(hour) else return false
      if not is_allowed(was, now) { return false }
    }
  }

  true
}

pub type Outcome = added | replaced | unchanged

// A count that's sent again takes the place of the first, so a retry is never counted twice.
pub fn CountedDay.record(
  edit self,
  direction: Size,
  hour: Size,
  count: Count,
  poster: Str,
) -> Outcome {
  require direction < @directions.size and hour < @directions[direction].size

  claim every d: Size {
    every h: Size {
      @count_at(d, h)
        == if d == direction and h == hour { some(count) } else { (old self).count_at(d, h) }
    }
  }

  earlier = @directions[direction][hour]
  if earlier == count { return :unchanged }
  @directions[direction][hour] = count
  _ = @posted_by.push_unique(poster)
  if earlier is none { :added } else { :replaced }
}
