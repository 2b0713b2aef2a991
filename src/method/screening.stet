// Decides which days the method may use. The rest of it sees only those.
import json { Json }
import time { Date }
import /src/model/counts { Count, CountedDay, DatedCounts }
import /src/model/mark { Mark }
import /src/model/site { max_directions }
import ./date_order { dates_rise }
import ./faults { CountedHour, Faults }

// Travelers in all of a site's directions, over a day or a part of one. The most is for the longest
// day, of 26 hours, with the largest Count in each hour and direction.
pub type Volume = Int where 0 <= it <= max_directions * 26 * 100_000

// `morning` is from 07:00 to 09:00, and `midday` from 11:00 to 13:00.
pub data UsableDay {
  date: Date,
  total: Volume,
  morning: Volume,
  midday: Volume,
  posted_by: List<Text>,
}

pub type Flaw = closure | festival | stuck | spike | missing_hours
pub data LeftOutDay is Json { date: Date, reason: Flaw }

pub data Screened { usable: List<UsableDay>, left_out: List<LeftOutDay> }

// `days` are one counter's, in order, and `marks` are those that apply at its site.
pub fn screen(days: [DatedCounts], marks: [Mark]) -> Screened {
  claim every used in result.usable { not is_marked(used.date, marks) }
  claim every used in result.usable {
    any day in days { is_whole_sum(used, day) }
  }

  claim result.usable == usable_among(unmarked(days, marks), unmarked_repeats(days, marks))
  spec found_faults = Faults.of(unmarked(days, marks), unmarked_repeats(days, marks))
  claim every used in result.usable { not is_faulty(used.date, found_faults) }

  // Each day is in one list or the other, and it's used unless there's a reason not to.
  claim every day in days {
    if is_sound(day, marks, found_faults) {
      any used in result.usable { used.date == day.date }
    } else {
      any left in result.left_out { left.date == day.date }
    }
  }

  claim if dates_rise(days, day => day.date) { dates_rise(result.usable, used => used.date) }
  claim every left in result.left_out {
    any day in days {
      day.date == left.date and is_reason(left.reason, day, marks, found_faults)
    }
  }

  // No mark on another day hides that a counter was stuck at a number from 1 up.
  claim every hour in faults.long_repeats(days) {
    is_marked(hour.date, marks)
      or any left in result.left_out { left.date == hour.date and left.reason == :stuck }
  }

  // Marked days go first, or a closure's zeros could make the days around it look stuck.
  ordinary = unmarked(days, marks)
  found = Faults.of(ordinary, unmarked_repeats(days, marks))
  proof date_order.filter_keeps_order(days, day => day.date, day => not is_marked(day.date, marks))
  proof date_order.filter_map_keeps_order(
    ordinary,
    day => day.date,
    day => usable_day(day, found),
    used => used.date,
  )
  Screened {
    usable: ordinary.filter_map(day => usable_day(day, found)),
    left_out: days.filter_map(day => LeftOutDay {
      date: day.date,
      reason: try flaw(day, marks, found),
    }),
  }
}

// What was counted on marked days, if anything, matters to the days that are used in just one way:
// it may decide which unmarked hours are in a long run of a number from 1 up. This is about the
// method alone, and holds for any days and marks, whoever gathers them. The lemma of this name in
// src/proofs/survey.stet only holds for the days that a survey reads, but goes back to the store.
pub proof fn marked_days_only_show_repeats(a: [DatedCounts], b: [DatedCounts], marks: [Mark]) {
  require identical(unmarked(a, marks), unmarked(b, marks))
  require identical(unmarked_repeats(a, marks), unmarked_repeats(b, marks))

  claim if screen(a, marks) returns first {
    if screen(b, marks) returns second { first.usable == second.usable }
  }
}

pub spec fn usable_among(ordinary: [DatedCounts], repeats: [CountedHour]) -> List<UsableDay> {
  found = Faults.of(ordinary, repeats)
  ordinary.filter_map(day => usable_day(day, found))
}

pub spec fn is_marked(date: Date, marks: [Mark]) -> Bool {
  any mark in marks { mark.from <= date and date <= mark.through }
}

pub spec fn has_every_hour(day: DatedCounts) -> Bool {
  every hours in day.counts.directions {
    every count in hours { count is not none }
  }
}

pub spec fn is_whole_sum(used: UsableDay, day: DatedCounts) -> Bool {
  used.date == day.date
    and has_every_hour(day)
    and used.total == day.counts.directions.sum(hours => added_up(hours))
    and used.morning == day.counts.directions.sum(hours => added_up(hours[7..9]))
    and used.midday == day.counts.directions.sum(hours => added_up(hours[11..13]))
    and used.posted_by == day.counts.posted_by
}

spec fn added_up(hours: [Count?]) -> Int { hours.sum(count => Int(count else 0)) }

pub spec fn is_faulty(date: Date, found: Faults) -> Bool {
  found.stuck.has(date) or found.spiked.has(date)
}

spec fn is_sound(day: DatedCounts, marks: [Mark], found: Faults) -> Bool {
  not is_marked(day.date, marks) and not is_faulty(day.date, found) and has_every_hour(day)
}

// A mark comes first, then being stuck, then a spike, and then a missing hour.
spec fn is_reason(reason: Flaw, day: DatedCounts, marks: [Mark], found: Faults) -> Bool {
  match reason {
    :closure => any mark in marks {
      mark.reason == :closure and mark.from <= day.date <= mark.through
    }
    :festival => any mark in marks {
      mark.reason == :festival and mark.from <= day.date <= mark.through
    }
    :stuck => not is_marked(day.date, marks) and found.stuck.has(day.date)
    :spike => not is_marked(day.date, marks)
      and not found.stuck.has(day.date)
      and found.spiked.has(day.date)
    :missing_hours =>
      not is_marked(day.date, marks) and not is_faulty(day.date, found) and not has_every_hour(day)
  }
}

pub fn Screened.within(self, year: Int) -> Screened {
  Screened {
    usable: @usable.filter(day => day.date.year == year),
    left_out: @left_out.filter(day => day.date.year == year),
  }
}

fn unmarked(days: [DatedCounts], marks: [Mark]) -> List<DatedCounts> {
  claim result == days.filter(day => not is_marked(day.date, marks))

  days.filter(day => mark_on(day.date, marks) is none)
}

// This is the only use of a marked day's counts. No closure or festival makes a counter repeat a
// number from 1 up, so those runs are found as if there were no marks.
fn unmarked_repeats(days: [DatedCounts], marks: [Mark]) -> List<CountedHour> {
  claim result == faults.long_repeats(days).filter(hour => not is_marked(hour.date, marks))

  faults.long_repeats(days).filter(hour => mark_on(hour.date, marks) is none)
}

fn mark_on(date: Date, marks: [Mark]) -> read Mark? {
  marks.first_where(mark => mark.from <= date <= mark.through)
}

fn usable_day(day: DatedCounts, found: Faults) -> UsableDay? {
  claim if result is some(used) { is_whole_sum(used, day) }
  claim (result is not none) == (has_every_hour(day) and not is_faulty(day.date, found))

  if found.stuck.has(day.date) or found.spiked.has(day.date) or not is_complete(day.counts) {
    return none
  }

  directions = day.counts.directions
  UsableDay {
    date: day.date,
    total: directions.sum(hours => traffic(hours)),
    morning: directions.sum(hours => traffic(hours[7..9])),
    midday: directions.sum(hours => traffic(hours[11..13])),
    posted_by: day.counts.posted_by,
  }
}

fn flaw(day: DatedCounts, marks: [Mark], found: Faults) -> Flaw? {
  claim (result is none) == is_sound(day, marks, found)
  claim if result is some(reason) { is_reason(reason, day, marks, found) }

  if mark_on(day.date, marks) is some(mark) {
    return match mark.reason {
      :closure => :closure
      :festival => :festival
    }
  }

  if found.stuck.has(day.date) { return :stuck }
  if found.spiked.has(day.date) { return :spike }
  if is_complete(day.counts) { none } else { :missing_hours }
}

fn is_complete(day: CountedDay) -> Bool {
  day.directions.all(hours => hours.all(count => count is not none))
}

fn traffic(hours: [Count?]) -> Int {
  hours.sum(count => Int(count else panic("only complete days are added up")))
}
