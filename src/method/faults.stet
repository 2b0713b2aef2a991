// Finds the days on which a counter was stuck, which shows as one number hour after hour, or had a
// spike, which is an hour far above those around it.
import time { Date }
import /src/model/counts { Count, DatedCounts }
import /src/model/site { max_directions }

part proofs/faults

// How many counted hours on each side of a spike or a run of zeros show what the street carries.
const nearby_hours = 72

// Zeros in hours that usually carry this many travelers in all are stuck, by day or by night.
const too_many_missed = 100

// An hour from this count up is a spike, unless `enough_peers` nearby hours reach a tenth of it.
const least_spike = 200
const enough_peers = 5

// A date may be in both.
pub data Faults { stuck: Set<Date>, spiked: Set<Date> }

// `time` is in hours since midnight.
pub data CountedHour { direction: Size, date: Date, time: Int, count: Count }

fn CountedHour.is_daytime(self) -> Bool { 9 <= @time < 18 }

fn CountedHour.is_weekend(self) -> Bool { @date.weekday() > 5 }

// The hours in which a counter was stuck at a number from 1 up. `days` are in order. A run goes on
// past midnight and across hours that weren't counted, so a stuck counter can't pass for a working
// one by dropping a report now and then.
pub fn long_repeats(days: [DatedCounts]) -> List<CountedHour> {
  claim result
    == range_list(0, max_directions).flat_map(direction => repeats_in_direction(days, direction))
  claim every hour in result {
    any day in days { day.date == hour.date }
  }

  var repeats = List<CountedHour>()
  for direction in 0..max_directions {
    repeats.append(repeats_among(counted_hours(days, direction)))
  }

  repeats
}

// `days` are in order, and `repeats` are those of their hours that `long_repeats` found.
pub fn Faults.of(days: [DatedCounts], repeats: [CountedHour]) -> Faults {
  claim every hour in repeats { result.stuck.has(hour.date) }

  var stuck = Set<Date>(), spiked = Set<Date>()
  add_dates(edit stuck, repeats)
  repeated = Set.of(repeats)
  for direction in 0..max_directions {
    // Without this, the proof takes a long search.
    invariant every hour in repeats { stuck.has(hour.date) }

    // What a stuck counter reported says nothing about the street, so it can't judge other hours.
    hours = counted_hours(days, direction)
    var credible = set_aside_long_runs(edit stuck, hours, repeated)
    spikes = spikes_among(credible)
    if not spikes.is_empty() {
      add_dates(edit spiked, spikes.keys())

      // This starts again, since a spike may have split a long run of zeros.
      credible =
        set_aside_long_runs(edit stuck, hours.filter(hour => not spikes.has(hour)), repeated)
    }

    add_unlikely_zeros(edit stuck, credible)
  }

  Faults { stuck, spiked }
}

fn repeats_among(hours: [CountedHour]) -> List<CountedHour> {
  claim result == repeats_before(hours.size, hours)

  var start = 0, repeats = List<CountedHour>()
  runs = hours.chunks_by(hour => hour.count)
  for done, run in runs {
    // A repeat can't cross from one run into the next, so each is found when its run is reached.
    invariant is_between_runs(hours, start)
      and identical(runs[done..], hours[start..].chunks_by(hour => hour.count))
      and repeats == repeats_before(start, hours)

    proof next_run(hours, start, runs[done..])
    if run[0].count > 0 and run.size >= too_many_repeats(run[0].count) { repeats.extend(run) }
    start += run.size
  }

  repeats
}

// Adds the dates of the zeros that last too long for any street, and returns the hours that are
// neither those nor `repeated`.
fn set_aside_long_runs(
  edit stuck: Set<Date>,
  hours: [CountedHour],
  repeated: Set<CountedHour>,
) -> List<CountedHour> {
  claim every date in old stuck { stuck.has(date) }

  var credible = List<CountedHour>()
  for run in hours.chunks_by(hour => hour.count == 0) {
    if run[0].count == 0 and is_too_long(run) {
      add_dates(edit stuck, run)
    } else {
      credible.extend(run)
    }
  }

  credible.retain(hour => not repeated.has(hour))
  credible
}

fn spikes_among(hours: [CountedHour]) -> Set<CountedHour> {
  var spikes = Set<CountedHour>()
  for at, hour in hours {
    if is_spike(hours, at) { spikes.add(hour) }
  }

  spikes
}

fn is_spike(hours: [CountedHour], at: Size) -> Bool {
  count = hours[at].count
  if count < least_spike { return false }

  // Most of a busy road's hours get this far, so stop as soon as there are enough.
  var peers = 0
  for other in max(at - nearby_hours, 0)..min(at + nearby_hours + 1, hours.size) {
    if other != at and hours[other].count * 10 >= count { peers += 1 }
    if peers == enough_peers { return false }
  }

  true
}

fn add_unlikely_zeros(edit stuck: Set<Date>, hours: [CountedHour]) {
  claim every date in old stuck { stuck.has(date) }

  var start = 0
  for run in hours.chunks_by(hour => hour.count == 0) {
    end = start + run.size
    if run[0].count == 0 and is_too_busy(hours[..start], run, hours[end..]) {
      add_dates(edit stuck, run)
    }

    start = end
  }
}

fn add_dates(edit stuck: Set<Date>, run: [CountedHour]) {
  claim every date in old stuck { stuck.has(date) }
  claim every hour in run { stuck.has(hour.date) }

  for hour in run { stuck.add(hour.date) }
}

fn counted_hours(days: [DatedCounts], direction: Size) -> List<CountedHour> {
  claim result == days.flat_map(day => counted_on(day, direction))
  claim every hour in result {
    any day in days { day.date == hour.date }
  }

  var counted = List<CountedHour>()
  for day in days {
    hours = day.counts.directions.get(direction) else continue
    spec before = counted
    for hour, sent in hours {
      invariant counted == before + counted_before(hour, hours, direction, day.date)

      count = sent else continue
      counted.push(CountedHour { direction, date: day.date, time: hour, count })
    }
  }

  counted
}

fn is_too_long(zeros: [CountedHour]) -> Bool {
  too_busy_for_zeros(zeros.count(hour => hour.is_daytime())) == 0
}

// Whether the hours around these zeros show a street that wouldn't be empty for so long.
fn is_too_busy(before: [CountedHour], zeros: [CountedHour], after: [CountedHour]) -> Bool {
  nearby = before.last_items(nearby_hours) + after.first_items(nearby_hours)
  if zeros.sum(hour => usual_count(hour, nearby)) >= too_many_missed { return true }

  // A street's mean says nothing about its nights.
  daytime_hours = zeros.count(hour => hour.is_daytime())
  daytime_hours > 0
    and nearby.sum(hour => Int(hour.count)) >= too_busy_for_zeros(daytime_hours) * nearby.size
}

// What the street carries at this time of day. It takes the lower of two figures, so that a quiet
// Sunday morning is judged neither by the weekdays' rush nor by one Saturday's crowd.
fn usual_count(hour: CountedHour, nearby: [CountedHour]) -> Int {
  same_time = nearby.filter(other => other.time == hour.time)
  alike = same_time.filter(other => other.is_weekend() == hour.is_weekend())
  min(most_reach(same_time), most_reach(alike))
}

// The highest count that over half of these hours reach, or 0 if there are none.
fn most_reach(hours: [CountedHour]) -> Int {
  if hours.is_empty() { return 0 }
  hours.map(hour => Int(hour.count)).sorted()[(hours.size - 1) / 2]
}

// Small numbers repeat by chance more often.
table too_many_repeats(count: Count) -> Int {
  ..=4 => 12
  else => 6
}

// The hourly traffic from which a street wouldn't be empty for this many daytime hours. A quiet
// street's zeros are real, and dropping them would make it look busier than it is.
table too_busy_for_zeros(daytime_hours: Int) -> Int {
  ..=3   => 100
  4..=8  => 10
  9..=26 => 1
  else   => 0
}
