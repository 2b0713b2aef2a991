// Adds an upload's quarter or half hours up into hours, which are all that other modules see.
import error
import json { Json }
import ./model/counts { Count }
import ./model/site { Slug }
import ./uploads { Hour, Upload, max_hours }

pub type Minutes = Int where it == 15 or it == 30 or it == 60, "must be 15, 30 or 60"

// A Count is a u32, so reading -1 as one would tell the sender a u32's limits.
pub type SentCount = Int where 0 <= it <= 100_000

// An upload as it's posted: consecutive periods from `start`, with null for any that wasn't
// counted.
pub data Periods is Json {
  direction: Slug,
  start: Moment,
  minutes: Minutes = 60,
  counts: List<SentCount?>,
}

pub fn Periods.per_hour(self) -> Int { 60 / @minutes }

// A period past the end of the upload wasn't counted either.
spec fn Periods.at(self, index: Int) -> SentCount? { try @counts.get(index) }

// Each period of the hour that's this many hours after `start`.
spec fn Periods.parts(self, hour: Int) -> [SentCount?] {
  match @minutes {
    15 => [@at(4 * hour), @at(4 * hour + 1), @at(4 * hour + 2), @at(4 * hour + 3)]
    30 => [@at(2 * hour), @at(2 * hour + 1)]
    else => [@at(hour)]
  }
}

spec fn total(parts: [SentCount?]) -> Int { parts.sum(part => part else 0) }

spec fn is_made_of(hour: Hour, parts: [SentCount?]) -> Bool {
  missing = parts.count(part => part is none)
  match hour {
    :counted(count) => missing == 0 and count == total(parts)
    :incomplete => 0 < missing < parts.size
    :uncounted => missing == parts.size
  }
}

pub fn Periods.by_hour(self) -> Upload {
  claim succeeds
    == (0 < @counts.size * @minutes <= 366 * 24 * 60
      and every hour in 0..366 * 24 { total(@parts(hour)) <= 100_000 })

  claim if succeeds {
    result.direction == @direction
      and result.start == @start
      and result.hours.size == (@counts.size * @minutes).ceil_div(60)
      and every index, hour in result.hours { is_made_of(hour, @parts(index)) }
  }

  // No hour gets a count unless each of its minutes was counted.
  claim if succeeds {
    every minute in 0..60 * result.hours.size {
      result.hours[minute / 60] is not :counted(_) or @at(minute / @minutes) is not none
    }
  }

  per_hour = @per_hour()
  most = max_hours * per_hour
  if not (1 <= @counts.size <= most) { fail bad_counts("must have 1 to {most} items") }

  var hours = List<Hour>()
  for index in 0..@counts.size.ceil_div(per_hour) {
    invariant hours.size == index and every done in 0..index {
      is_made_of(hours[done], @parts(done)) and total(@parts(done)) <= 100_000
    }

    first = index * per_hour
    sent = @counts[first..].first_items(per_hour)
    prove @parts(index) == sent + List<SentCount?>.filled(per_hour - sent.size, none) by {
      cases @minutes
    }

    prove total(@parts(index)) == total(sent)
    hour = add_up(sent, per_hour)
      else fail bad_counts("the hour from counts[{first}] must add up to at most 100000")
    hours.push(hour)
  }

  Upload { direction: @direction, start: @start, hours }
}

// An hour that's whole in both uploads, with the same traffic, has the same count in both.
pub proof fn period_makes_no_difference(a: Periods, b: Periods, hour: Size) {
  require not a.parts(hour).has(none) and not b.parts(hour).has(none)
  require total(a.parts(hour)) == total(b.parts(hour))

  claim if a.by_hour() returns first {
    if b.by_hour() returns second {
      first.hours[hour] is :counted(_) and first.hours[hour] == second.hours[hour]
    }
  }
}

// Returns none if the sum is too large. `sent` is short if the upload ends within this hour.
fn add_up(sent: [SentCount?], per_hour: Int) -> Hour? {
  sum = try Count.of(sent.sum(count => count else 0))
  counted = sent.count(count => count is not none)
  if counted == per_hour { :counted(sum) } else if counted == 0 { :uncounted } else { :incomplete }
}

fn bad_counts(reason: error.Sentence) -> error.Error {
  error.with_field(error.bad_request(reason), "counts")
}
