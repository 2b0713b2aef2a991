import /src/model/counts { CountedDay }
import ./town { on }

// Each direction has the same number of hours from January 1 on, and the last day is filled up with
// hours that weren't counted.
fn days_of(directions: [List<Count?>]) -> List<DatedCounts> {
  List.filled_by(directions[0].size.ceil_div(24), day => DatedCounts {
    date: date_of(day * 24),
    counts: CountedDay {
      directions: directions.map(
        hours => List.filled_by(24, hour => hours.get(day * 24 + hour) else none)
      ),
    },
  })
}

fn date_of(hour: Int) -> Date { on(1, 1).plus_days(hour / 24) else panic("that's a date") }

// An even number of hours has a mean of `level`, with no number twice running.
fn around(level: Int, hours: Size) -> List<Count?> {
  List.filled_by(hours, hour => Count.of(level + hour % 2 * 2 - 1))
}

fn repeated(count: Count?, hours: Size) -> List<Count?> { List<Count?>.filled(hours, count) }

fn faults_in(directions: [List<Count?>]) -> Faults {
  days = days_of(directions)
  Faults.of(days, long_repeats(days))
}

fn found_in(directions: [List<Count?>]) -> List<Date> {
  faults_in(directions).stuck.keys().sorted()
}

fn spiked_in(directions: [List<Count?>]) -> List<Date> {
  faults_in(directions).spiked.keys().sorted()
}

test "any of a counter's directions can spoil a day" {
  size = each(1..=max_directions)
  var directions = List.filled(size, around(50, 72))
  expect found_in(directions).is_empty()

  directions[each(0..size)] = around(50, 30) + repeated(7, 6) + around(50, 36)
  expect found_in(directions) == [on(1, 2)]
}

// One empty hour at noon is stuck if the mean around it is 100. Here it's 99, until the counted
// hour that's `distance` away from it has a crowd, which is just enough.
fn crowd_makes_noon_stuck(distance: Int, uncounted: Size) -> Bool {
  side = around(99, 108 - uncounted)
  var hours = side + repeated(none, uncounted) + repeated(0, 1) + repeated(none, uncounted) + side
  at = 108 + distance + distance.sign() * uncounted
  hours[at] = (hours[at] else panic("it was counted")) + 144
  found_in([hours]) == [on(1, 5)]
}

test "zeros are judged by the 72 counted hours on each side" {
  (side, uncounted) = (each(-1, 1), each(0, 30))
  expect crowd_makes_noon_stuck(side, uncounted) and crowd_makes_noon_stuck(side * 72, uncounted)
  expect not crowd_makes_noon_stuck(side * 73, uncounted)
}

test "daytime is from 09:00 to 18:00" {
  hour = each(0..24)
  var hours = around(500, 24)
  hours[hour] = 0
  expect found_in([hours]).is_empty() == (hour < 9 or hour > 17)
}

test "a counter that only ever counted one empty daytime hour is stuck" {
  expect found_in([repeated(none, 12) + repeated(0, 1)]) == [on(1, 1)]
  expect found_in([repeated(0, 9)]).is_empty()
}

test "a counter that sticks on a large number doesn't spoil a quiet street's other days" {
  // The street has 0 or 2 travelers an hour.
  expect found_in([around(1, 80) + repeated(9999, 6) + around(1, 82)]) == [on(1, 4)]
}

test "each direction's repeats are left out before its own zeros are judged" {
  quiet = around(1, 80) + repeated(9999, 6) + around(1, 82)
  expect found_in([quiet, quiet]) == [on(1, 4)]
}

test "27 daytime hours of zeros are stuck on a quiet street, even with a repeat among them" {
  (after, stuck) = each((18, on(1, 1).through(on(1, 4))), (17, on(1, 3).through(on(1, 3))))
  hours = repeated(0, 48) + repeated(7, 24) + repeated(0, after) + repeated(1, 1) + repeated(0, 1)
  expect found_in([hours]) == stuck
}

test "a dead counter's zeros don't vouch for a day between two stray counts" {
  (dead, stray) = (repeated(0, 4 * 24 - 1), repeated(1, 1))
  hours = around(500, 24) + dead + stray + repeated(0, 24) + stray + dead + around(500, 24)
  expect found_in([hours]) == on(1, 2).through(on(1, 10))
}

// These are the first 14 days of January, from a Thursday. At 08:00 the street has 500 travelers,
// or nobody on the days that are listed.
fn stuck_if_empty_at_eight(days: [Int]) -> List<Int> {
  var hours = around(500, 14 * 24)
  for day in days { hours[(day - 1) * 24 + 8] = 0 }
  found_in([hours]).map(date => Int(date.day))
}

test "an empty hour is stuck only if most nearby days, and most of its own sort, are busy then" {
  expect stuck_if_empty_at_eight([6, 7]) == [6, 7]
  expect stuck_if_empty_at_eight([6, 7, 8]).is_empty()

  // The 4th and the 11th are Sundays.
  expect stuck_if_empty_at_eight([4]) == [4]
  expect stuck_if_empty_at_eight([3, 4]).is_empty()
  expect stuck_if_empty_at_eight([1, 2, 4, 5, 6, 7, 8, 9, 11, 12, 13, 14]).is_empty()
}

test "each direction's spikes are judged by its own hours" {
  var directions = List.filled(max_directions, around(5000, 72))
  directions[each(0..max_directions)] = around(10, 30) + repeated(5000, 1) + around(10, 41)
  expect spiked_in(directions) == [on(1, 2)]
}

// An hour of 200 has four peers beside it, and a fifth that's `distance` hours beyond `skipped`.
fn fifth_peer_is_seen(distance: Int, skipped: List<Count?>, is_before: Bool) -> Bool {
  hours = around(30, 4) + repeated(200, 1) + skipped + around(10, distance - 1) + repeated(20, 1)
  spiked_in([if is_before { hours.reversed() } else { hours }]).is_empty()
}

test "a spike is judged by the 72 counted hours on each side that aren't plainly stuck" {
  skipped = each(repeated(none, 0), repeated(none, 30), repeated(500, 6), repeated(0, 72))
  is_before = each(false, true)
  expect fifth_peer_is_seen(72, skipped, is_before)
  expect not fifth_peer_is_seen(73, skipped, is_before)
}

test "spikes are all found at once, so one may be another hour's peer" {
  hours = around(10, 20) + around(30, 4) + repeated(200, 1) + around(10, 24) + repeated(9999, 1)
  expect spiked_in([hours]) == [on(1, 3)]
}

test "a spike doesn't cut the end off a dead counter's zeros" {
  hours = around(5, 23) + repeated(0, 72) + repeated(9999, 1) + repeated(0, 3) + around(5, 45)
  expect found_in([hours]) == on(1, 1).through(on(1, 5))
}

test "a spike still ends a run of a number from 1 up" {
  hours = around(10, 20) + repeated(7, 3) + repeated(9999, 1) + repeated(7, 3) + around(10, 20)
  expect found_in([hours]).is_empty() and spiked_in([hours]) == [on(1, 1)]
}

// The positions of the counted hours in this hour's run, and of those before and after it.
fn run_at(hours: [Count?], hour: Size) -> (List<Int>, List<Int>, List<Int>) {
  var counted = List<Int>()
  for at, sent in hours {
    if sent is not none { counted.push(at) }
  }

  before = counted.filter(at => at < hour and hours[at] != hours[hour]).last() else -1
  after = counted.first_where(at => at > hour and hours[at] != hours[hour]) else hours.size
  (
    counted.filter(at => before < at < after),
    counted.filter(at => at <= before),
    counted.filter(at => at >= after),
  )
}

// These four are the rules in NOTES.md, asked of each hour by itself.
fn is_stuck_on_any_street(hours: [Count?], hour: Size) -> Bool {
  count = hours[hour] else return false
  (run, _, _) = run_at(hours, hour)
  if count == 0 { return run.count(at => at % 24 is 9..=17) >= 27 }
  run.size >= 12 or (count >= 5 and run.size >= 6)
}

fn is_wild(hours: [Count?], hour: Size) -> Bool {
  count = hours[hour] else return false
  nearby = hours[..hour].filter_map(sent => sent).last_items(72)
    + hours[hour + 1..].filter_map(sent => sent).first_items(72)
  count >= 200 and nearby.count(other => F64(other) >= F64(count) / 10.0) < 5
}

fn usual_at(hours: [Count?], hour: Int, nearby: [Int]) -> Int {
  same_time = nearby.filter(at => at % 24 == hour % 24).map(at => (at, Int(hours[at] else 0)))
  alike =
    same_time.filter(((at, _)) => (date_of(at).weekday() > 5) == (date_of(hour).weekday() > 5))
  reached = same_time.map(((_, count)) => count).filter(level => {
    same_time.count(((_, count)) => count >= level) * 2 > same_time.size
      and alike.count(((_, count)) => count >= level) * 2 > alike.size
  })

  reached.max() else 0
}

fn is_unlikely_zero(hours: [Count?], hour: Size) -> Bool {
  if hours[hour] != 0 { return false }
  (run, before, after) = run_at(hours, hour)
  daytime = run.count(at => at % 24 is 9..=17)
  nearby = before.last_items(72) + after.first_items(72)
  if nearby.is_empty() { return daytime >= 1 }
  mean = F64(nearby.sum(at => Int(hours[at] else 0))) / F64(nearby.size)
  run.sum(at => usual_at(hours, at, nearby)) >= 100
    or daytime >= 27
    or (daytime >= 9 and mean >= 1.0)
    or (daytime >= 4 and mean >= 10.0)
    or (daytime >= 1 and mean >= 100.0)
}

type Length = Int where 1 <= it <= 80
type Level = Int where 1 <= it <= 300
type Repeated = u32 where it <= 6
type Peak = Int where 190 <= it <= 4000
type Brief = Int where 1 <= it <= 6

type Spell =
  | working(Level, Length)
  | frozen(Repeated, Length)
  | empty(Length)
  | silent(Length)
  | burst(Peak, Brief)

type Spells = List<Spell> where 1 <= it.size <= 8

fn hours_of(spells: [Spell]) -> List<Count?> {
  spells.flat_map(spell => match spell {
    :working(level, length) => around(level, length)
    :frozen(count, length) => repeated(count, length)
    :empty(length) => repeated(0, length)
    :silent(length) => repeated(none, length)
    :burst(peak, length) => around(peak, length)
  })
}

// Takes the hours that `is_faulty` picks as not counted.
fn without(hours: [Count?], is_faulty: fn(Size) -> Bool) -> List<Count?> {
  List<Count?>.filled_by(hours.size, hour => if is_faulty(hour) { none } else { hours[hour] })
}

test "stuck days are those that a plain reading of the rules finds" (spells: Spells) {
  posted = hours_of(spells)
  unstuck = without(posted, hour => is_stuck_on_any_street(posted, hour))
  hours = without(posted, hour => is_wild(unstuck, hour))

  // Only zeros are judged without the spikes.
  credible = without(
    hours,
    hour => is_stuck_on_any_street(if hours[hour] == 0 { hours } else { posted }, hour),
  )
  var stuck = List<Date>(), spiked = List<Date>()
  for hour in 0..hours.size {
    if hours[hour] != posted[hour] { _ = spiked.push_unique(date_of(hour)) }
    if credible[hour] != hours[hour] or is_unlikely_zero(credible, hour) {
      _ = stuck.push_unique(date_of(hour))
    }
  }

  expect found_in([posted]) == stuck
  expect spiked_in([posted]) == spiked
}

type Jammed = u32 where 3 <= it <= 100_000
type Fault = jammed(Jammed, Length) | dead(Length)

test "the other days fare just as if a stuck counter had reported nothing" (
  earlier: Spells,
  fault: Fault,
  later: Spells,
) {
  // Each fault lasts long enough to be stuck on any street.
  reported = match fault {
    :jammed(count, extra) => repeated(count, 11 + extra)
    :dead(extra) => repeated(0, 71 + extra)
  }

  // The 1 and the 2 keep the runs on either side from joining the fault, or each other.
  (before, after) = (hours_of(earlier) + repeated(1, 1), repeated(2, 1) + hours_of(later))
  var expected = Set.of(found_in([before + repeated(none, reported.size) + after]))
  expected.extend(date_of(before.size).through(date_of(before.size + reported.size - 1)))
  expect found_in([before + reported + after]) == expected.keys().sorted()
}

// A street whose weekdays are all alike, and whose weekend days are too. None is an empty hour.
data Street { weekday: [Level?; 24], weekend: [Level?; 24] }

// No number but 0 comes twice running.
fn Street.count_at(self, hour: Size) -> Int {
  levels = if date_of(hour).weekday() <= 5 { @weekday } else { @weekend }
  (levels[hour % 24] else return 0) * 2 + hour % 2
}

type HourOfWeek = Int where 0 <= it < 7 * 24
type Outage = Int where 1 <= it <= 24

test "an outage that hides 100 regular travelers is found, at any time of day" (
  street: Street,
  start: HourOfWeek,
  length: Outage,
) {
  var hours = List<Count?>.filled_by(21 * 24, hour => Count.of(street.count_at(hour)))
  (from, to) = (7 * 24 + start, 7 * 24 + start + length)
  for hour in from..to { hours[hour] = 0 }

  unstuck = without(hours, hour => is_stuck_on_any_street(hours, hour))
  var hidden = 0
  for hour in from..to {
    // A rush may be so sharp that it's a spike on other days, and then it can't judge zeros.
    if List.filled_by(21, day => day * 24 + hour % 24).any(at => is_wild(unstuck, at)) { continue }

    // A crowd that only comes at weekends isn't regular. The first day is a Thursday.
    hidden += min(street.count_at(hour), street.count_at(hour % 24))
  }

  found = found_in([hours])
  if hidden >= 100 {
    expect found.has(date_of(from)) and found.has(date_of(to - 1))
  }
}

test "a street that's empty at the same hours each weekday or weekend night keeps all its days" (
  drawn: Street,
  start: HourOfWeek,
  length: HourOfWeek,
) {
  var street = drawn
  for hour in 9..18 { (street.weekday[hour], street.weekend[hour]) = (300, 300) }
  hours = List<Count?>.filled_by(length + 1, hour => Count.of(street.count_at(start + hour)))
  expect found_in([repeated(none, start) + hours]).is_empty()
}
