// Finds the days on which a counter was stuck, which shows as one number hour after hour.
import time { Date }
import /src/model/counts { Count, DatedCounts }
import /src/model/site { max_directions }

// How many counted hours on each side of a run of zeros show what the street usually carries.
const nearby_hours = 72

data CountedHour { date: Date, is_daytime: Bool, count: Count }

// `days` are in order. A run goes on past midnight and across hours that weren't counted, so a dead
// counter can't pass for a working one by dropping a report now and then.
pub fn stuck_dates(days: [DatedCounts]) -> Set<Date> {
  var stuck = Set<Date>()
  for direction in 0..max_directions {
    hours = counted_hours(days, direction)
    var start = 0
    for run in hours.chunks_by(hour => hour.count) {
      if is_stuck(hours[..start], run, hours[start + run.size..]) {
        for hour in run { stuck.add(hour.date) }
      }

      start += run.size
    }
  }

  stuck
}

fn counted_hours(days: [DatedCounts], direction: Size) -> List<CountedHour> {
  var counted = List<CountedHour>()
  for day in days {
    hours = day.counts.directions.get(direction) else continue
    for hour, sent in hours {
      count = sent else continue
      counted.push(CountedHour { date: day.date, is_daytime: 9 <= hour < 18, count })
    }
  }

  counted
}

fn is_stuck(before: [CountedHour], run: [CountedHour], after: [CountedHour]) -> Bool {
  if run[0].count > 0 { return run.size >= too_many_repeats(run[0].count) }

  // Any street may be empty at night.
  daytime_hours = run.count(hour => hour.is_daytime)
  if daytime_hours == 0 { return false }
  nearby = before.last_items(nearby_hours) + after.first_items(nearby_hours)
  nearby.sum(hour => Int(hour.count)) >= too_busy_for_zeros(daytime_hours) * nearby.size
}

// Small numbers repeat by chance more often.
table too_many_repeats(count: Count) -> Int {
  ..=4 => 12
  else => 6
}

// The hourly traffic from which a street wouldn't be empty for this many daytime hours. A quiet
// street's zeros are real, and dropping them would make it look busier than it is.
table too_busy_for_zeros(daytime_hours: Int) -> Int {
  ..=3   => 100
  4..=8  => 10
  9..=26 => 1
  else   => 0
}
