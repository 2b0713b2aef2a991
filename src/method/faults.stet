// Finds the days on which a counter was stuck, which shows as one number hour after hour, or had a
// spike, which is an hour far above those around it. Each direction is judged by itself, in four
// steps, since a faulty hour says nothing about the street and mustn't judge the other hours.
//
// 1. Repeats are long runs of a number from 1 up.
// 2. Spikes are judged without the plainly stuck hours, which are the repeats and the dead zeros.
// 3. Dead zeros last too long for any street. They're judged without the spikes.
// 4. Unlikely zeros last too long for this street. They're judged without any of the above.
import time { Date }
import /src/model/counts { Count, DatedCounts }
import /src/model/site { max_directions }

part proofs/faults

// How many counted hours on each side of a spike or a run of zeros show what the street carries.
const nearby_hours = 72

// A date may be in both.
pub data Faults { stuck: Set<Date>, spiked: Set<Date> }

// `time` is in hours since midnight.
pub data CountedHour { direction: Size, date: Date, time: Int, count: Count }

fn CountedHour.is_daytime(self) -> Bool { 9 <= @time < 18 }

fn CountedHour.is_weekend(self) -> Bool { @date.weekday() > 5 }

// `days` are in order, and `repeats` are those of their hours that `long_repeats` found, in its
// order. The caller takes that first step, because it's the only one that sees marked days.
pub fn Faults.of(days: [DatedCounts], repeats: [CountedHour]) -> Faults {
  claim every hour in repeats { result.stuck.has(hour.date) }

  var stuck = Set<Date>(), spiked = Set<Date>()
  add_dates(edit stuck, repeats)
  for direction in 0..max_directions {
    // Without this, the proof takes a long search.
    invariant every hour in repeats { stuck.has(hour.date) }

    hours = counted_hours(days, direction)
    repeated = repeats.filter(hour => hour.direction == direction)

    spikes = spikes_among(not_plainly_stuck(hours, repeated, dead_zeros(hours)))
    add_dates(edit spiked, spikes)

    // The zeros on either side of a spike are now one run, so this may find more than we did above.
    unspiked = leave_out(hours, spikes)
    dead = dead_zeros(unspiked)
    add_dates(edit stuck, dead)

    add_dates(edit stuck, unlikely_zeros(not_plainly_stuck(unspiked, repeated, dead)))
  }

  Faults { stuck, spiked }
}

fn counted_hours(days: [DatedCounts], direction: Size) -> List<CountedHour> {
  claim result == days.flat_map(day => counted_on(day, direction))
  claim every hour in result {
    any day in days { day.date == hour.date }
  }

  var counted = List<CountedHour>()
  for day in days {
    hours = day.counts.directions.get(direction) else continue
    spec before = counted
    for hour, sent in hours {
      invariant counted == before + counted_before(hour, hours, direction, day.date)

      count = sent else continue
      counted.push(CountedHour { direction, date: day.date, time: hour, count })
    }
  }

  counted
}

fn not_plainly_stuck(
  take hours: List<CountedHour>,
  repeats: [CountedHour],
  dead: [CountedHour],
) -> List<CountedHour> {
  leave_out(leave_out(hours, repeats), dead)
}

// `faulty` are some of `hours`, in the same order.
fn leave_out(take hours: List<CountedHour>, faulty: [CountedHour]) -> List<CountedHour> {
  if faulty.is_empty() { return hours }
  var kept = List<CountedHour>(), skipped = 0
  kept.reserve(hours.size)
  for hour in hours {
    if faulty.get(skipped) == hour { skipped += 1 } else { kept.push(hour) }
  }

  kept
}

fn add_dates(edit stuck: Set<Date>, hours: [CountedHour]) {
  claim every date in old stuck { stuck.has(date) }
  claim every hour in hours { stuck.has(hour.date) }

  for hour in hours { stuck.add(hour.date) }
}

// Step 1: repeats

// The hours running from which a number is stuck. Small numbers repeat by chance more often.
table too_many_repeats(count: Count) -> Int {
  ..=4 => 12
  else => 6
}

// The hours in which a counter was stuck at a number from 1 up. `days` are in order. A run goes on
// past midnight and across hours that weren't counted, so a stuck counter can't pass for a working
// one by dropping a report now and then.
pub fn long_repeats(days: [DatedCounts]) -> List<CountedHour> {
  claim result
    == range_list(0, max_directions).flat_map(direction => repeats_in_direction(days, direction))
  claim every hour in result {
    any day in days { day.date == hour.date }
  }

  var repeats = List<CountedHour>()
  for direction in 0..max_directions {
    repeats.append(repeats_among(counted_hours(days, direction)))
  }

  repeats
}

fn repeats_among(hours: [CountedHour]) -> List<CountedHour> {
  claim result == repeats_before(hours.size, hours)

  var start = 0, repeats = List<CountedHour>()
  runs = hours.chunks_by(hour => hour.count)
  for done, run in runs {
    // A repeat can't cross from one run into the next, so each is found when its run is reached.
    invariant is_between_runs(hours, start)
      and identical(runs[done..], hours[start..].chunks_by(hour => hour.count))
      and repeats == repeats_before(start, hours)

    proof next_run(hours, start, runs[done..])
    if run[0].count > 0 and run.size >= too_many_repeats(run[0].count) { repeats.extend(run) }
    start += run.size
  }

  repeats
}

// Step 2: spikes

// An hour from this count up is a spike, unless `enough_peers` nearby hours reach a tenth of it.
const least_spike = 200
const enough_peers = 5

fn spikes_among(hours: [CountedHour]) -> List<CountedHour> {
  var spikes = List<CountedHour>()
  for at, hour in hours {
    if is_spike(hours, at) { spikes.push(hour) }
  }

  spikes
}

fn is_spike(hours: [CountedHour], at: Size) -> Bool {
  count = hours[at].count
  if count < least_spike { return false }

  // Most of a busy road's hours get this far, so stop as soon as there are enough.
  var peers = 0
  for other in max(at - nearby_hours, 0)..min(at + nearby_hours + 1, hours.size) {
    if other != at and hours[other].count * 10 >= count { peers += 1 }
    if peers == enough_peers { return false }
  }

  true
}

// Step 3: dead zeros

// No street is empty for this many daytime hours running, which is three days' worth.
const dead_daytime_hours = 27

fn dead_zeros(hours: [CountedHour]) -> List<CountedHour> {
  var dead = List<CountedHour>()
  for run in hours.chunks_by(hour => hour.count == 0) {
    if run[0].count == 0 and is_too_long_for_any_street(run) { dead.extend(run) }
  }

  dead
}

fn is_too_long_for_any_street(zeros: [CountedHour]) -> Bool {
  zeros.count(hour => hour.is_daytime()) >= dead_daytime_hours
}

// Step 4: unlikely zeros

// Zeros in hours that usually carry this many travelers in all are stuck, by day or by night.
const too_many_missed = 100

// The mean hourly traffic from which a street wouldn't be empty for this many daytime hours. A
// quiet street's zeros are real, and dropping them would make it look busier than it is.
table too_busy_for_zeros(daytime_hours: Int) -> Int {
  ..=3  => 100
  4..=8 => 10
  else  => 1
}

fn unlikely_zeros(hours: [CountedHour]) -> List<CountedHour> {
  var start = 0, unlikely = List<CountedHour>()
  for run in hours.chunks_by(hour => hour.count == 0) {
    end = start + run.size
    if run[0].count == 0 and are_unlikely(hours[..start], run, hours[end..]) {
      unlikely.extend(run)
    }

    start = end
  }

  unlikely
}

fn are_unlikely(before: [CountedHour], zeros: [CountedHour], after: [CountedHour]) -> Bool {
  nearby = before.last_items(nearby_hours) + after.first_items(nearby_hours)

  // Step 3 can miss a long run of zeros that had repeats in the middle, and those are gone now.
  is_too_long_for_any_street(zeros)
    or is_too_long_for_this_street(zeros, nearby)
    or hides_usual_traffic(zeros, nearby)
}

// A street's mean says nothing about its nights, so this only counts the daytime hours.
fn is_too_long_for_this_street(zeros: [CountedHour], nearby: [CountedHour]) -> Bool {
  daytime_hours = zeros.count(hour => hour.is_daytime())
  daytime_hours > 0
    and nearby.sum(hour => Int(hour.count)) >= too_busy_for_zeros(daytime_hours) * nearby.size
}

fn hides_usual_traffic(zeros: [CountedHour], nearby: [CountedHour]) -> Bool {
  zeros.sum(hour => usual_count(hour, nearby)) >= too_many_missed
}

// What the street carries at this time of day. It takes the lower of two figures, so that a quiet
// Sunday morning is judged neither by the weekdays' rush nor by one Saturday's crowd.
fn usual_count(hour: CountedHour, nearby: [CountedHour]) -> Int {
  same_time = nearby.filter(other => other.time == hour.time)
  alike = same_time.filter(other => other.is_weekend() == hour.is_weekend())
  min(lower_median(same_time), lower_median(alike))
}

// The highest count that over half of these hours reach, or 0 if there are none.
fn lower_median(hours: [CountedHour]) -> Int {
  if hours.is_empty() { return 0 }
  hours.map(hour => Int(hour.count)).sorted()[(hours.size - 1) / 2]
}
