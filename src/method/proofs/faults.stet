// What the claims about long repeats mean, and the lemmas that prove them. None of this runs.
part of faults

spec fn counted_on(day: DatedCounts, direction: Size) -> List<CountedHour> {
  hours = day.counts.directions.get(direction) else return []
  counted_before(hours.size, hours, direction, day.date)
}

spec fn counted_before(
  end: Int,
  hours: [Count?],
  direction: Size,
  date: Date,
) -> List<CountedHour> {
  range_list(0, end).filter_map(hour => CountedHour {
    direction,
    date,
    time: hour,
    count: try (try hours.get(hour)),
  })
}

// Whether these hours all have one number, from 5 up for 6 hours or from 1 up for 12.
spec fn is_long_repeat(hours: [CountedHour], from: Int, to: Int) -> Bool {
  0 <= from
    and from + 6 <= to <= hours.size
    and (hours[from].count >= 5 or (hours[from].count >= 1 and from + 12 <= to))
    and every at in from..to { hours[at].count == hours[from].count }
}

spec fn is_in_long_repeat(hours: [CountedHour], at: Int) -> Bool {
  opaque

  any from in 0..at + 1 {
    any to in at + 1..hours.size + 1 { is_long_repeat(hours, from, to) }
  }
}

spec fn repeats_in_direction(days: [DatedCounts], direction: Int) -> List<CountedHour> {
  size = Size.of(direction) else return []
  hours = days.flat_map(day => counted_on(day, size))
  repeats_before(hours.size, hours)
}

spec fn repeats_before(end: Int, hours: [CountedHour]) -> List<CountedHour> {
  claim every hour in result { hours.has(hour) }

  if end <= 0 or end > hours.size { return [] }
  earlier = repeats_before(end - 1, hours)
  if is_in_long_repeat(hours, end - 1) { earlier + [hours[end - 1]] } else { earlier }
}

spec fn is_between_runs(hours: [CountedHour], at: Int) -> Bool {
  at == 0 or at == hours.size or (0 < at < hours.size and hours[at - 1].count != hours[at].count)
}

// A long repeat makes its whole run one.
proof fn a_run_is_judged_whole(hours: [CountedHour], start: Int, end: Int) {
  require 0 <= start < end <= hours.size
    and is_between_runs(hours, start)
    and is_between_runs(hours, end)
  require every at in start..end { hours[at].count == hours[start].count }

  claim every at in start..end {
    is_in_long_repeat(hours, at) == is_long_repeat(hours, start, end)
  }
}

proof fn all_or_none(hours: [CountedHour], start: Int, end: Int, are_repeats: Bool) {
  require 0 <= start <= end <= hours.size
  require every at in start..end { is_in_long_repeat(hours, at) == are_repeats }

  spec earlier = repeats_before(start, hours)
  claim repeats_before(end, hours)
    == if are_repeats { earlier + hours[start..end] } else { earlier }

  if start < end { all_or_none(hours, start, end - 1, are_repeats) }
}

// `runs` are those from `start` on, so the first of them ends between runs, and is judged whole.
proof fn next_run(hours: [CountedHour], start: Int, runs: [[CountedHour]]) {
  require is_between_runs(hours, start) and runs.size > 0
  require identical(runs, hours[start..].chunks_by(hour => hour.count))

  spec end = start + runs[0].size
  claim is_between_runs(hours, end)
    and identical(runs[0], hours[start..end])
    and every at in start..end { hours[at].count == hours[start].count }

  spec earlier = repeats_before(start, hours)
  claim repeats_before(end, hours)
    == if is_long_repeat(hours, start, end) { earlier + hours[start..end] } else { earlier }

  // These are the only facts about `chunks_by` that the rest needs.
  prove end <= hours.size
    and identical(runs[0], hours[start..end])
    and is_between_runs(hours, end)
    and every at in start..end { hours[at].count == hours[start].count }

  // Either all of the run's hours are in a long repeat, or none is.
  a_run_is_judged_whole(hours, start, end)
  all_or_none(hours, start, end, is_long_repeat(hours, start, end))
}
