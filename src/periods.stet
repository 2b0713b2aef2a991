// Adds an upload's quarter or half hours up into hours, which are all that other modules see.
import error
import json { Json }
import ./model/counts { Count }
import ./model/site { Slug }
import ./uploads { Hour, Upload, max_hours }

pub type Minutes = Int where it == 15 or it == 30 or it == 60, "must be 15, 30 or 60"

// An upload as it's posted: consecutive periods from `start`, with null for any that wasn't
// counted.
pub data Periods is Json {
  direction: Slug,
  start: Moment,
  minutes: Minutes = 60,
  counts: List<Count?>,
}

pub fn Periods.per_hour(self) -> Int { 60 / @minutes }

pub fn Periods.by_hour(self) -> Upload {
  per_hour = @per_hour()
  most = max_hours * per_hour
  if not (1 <= @counts.size <= most) { fail bad_counts("must have 1 to {most} items") }

  var hours = List<Hour>()
  for index in 0..@counts.size.ceil_div(per_hour) {
    first = index * per_hour
    hour = add_up(@counts[first..].first_items(per_hour), per_hour)
      else fail bad_counts("the hour from counts[{first}] must add up to at most 100000")
    hours.push(hour)
  }

  Upload { direction: @direction, start: @start, hours }
}

// Returns none if the sum is too large. `sent` is short if the upload ends within this hour.
fn add_up(sent: [Count?], per_hour: Int) -> Hour? {
  sum = try Count.of(sent.sum(count => Int(count else 0)))
  counted = sent.count(count => count is not none)
  if counted == per_hour { :counted(sum) } else if counted == 0 { :uncounted } else { :incomplete }
}

fn bad_counts(reason: error.Sentence) -> error.Error {
  error.with_field(error.bad_request(reason), "counts")
}
