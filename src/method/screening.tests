import /src/model/mark { Reason }

const monday = Date { year: 2026, month: 5, day: 4 }

fn date_of(day: Int) -> Date { monday.plus_days(day) else panic("that's a date") }

// A week of hours from Monday on, at about `level` each, with no number twice running.
fn busy(level: Int) -> List<Count?> { List.filled_by(7 * 24, hour => Count.of(level + hour % 2)) }

fn set(take hours: List<Count?>, from: Int, length: Int, count: Count?) -> List<Count?> {
  for hour in from..from + length { hours[hour] = count }
  hours
}

// These hours are southbound, and the northbound side always works.
fn week_with(south: [Count?]) -> List<DatedCounts> {
  List.filled_by(7, day => DatedCounts {
    date: date_of(day),
    counts: CountedDay { directions: [copy busy(50)[..24], copy south[day * 24..day * 24 + 24]] },
  })
}

fn flaws(south: [Count?], marks: [Mark] = []) -> Text {
  screened = screen(week_with(south), marks)
  expect screened.usable.size + screened.left_out.size == 7
  screened.left_out.map(day => "{day.date.weekday()}:{day.reason.name}").join(" ")
}

test "a usable day adds up its directions" {
  day = screen(week_with(set(set(busy(30), 7, 1, 300), 12, 1, 100)), []).usable[0]
  expect day.total == 1212 + 732 + 269 + 70
  expect day.morning == 101 + 330 and day.midday == 101 + 131
}

test "one missing hour in one direction leaves the day out, even at night" {
  expect flaws(busy(10)) == ""
  expect flaws(set(busy(10), 24 + 3, 1, none)) == "2:missing_hours"
}

fn flaws_of_run(level: Int, from: Int, length: Int, count: Count) -> Text {
  flaws(set(busy(level), from, length, count))
}

// The street's level, and then the run's first hour, length and number. 33 is 09:00 on Tuesday.
test flaws_of_run {
  50, 33, 5, 7   => ""
  50, 33, 6, 5   => "2:stuck"
  50, 45, 6, 7   => "2:stuck 3:stuck"
  50, 33, 11, 4  => ""
  50, 33, 12, 4  => "2:stuck"
  500, 42, 15, 0 => "2:stuck 3:stuck"
  7, 42, 15, 0   => "2:stuck 3:stuck"
  6, 42, 15, 0   => ""
  100, 26, 1, 0  => "2:stuck"
  99, 26, 1, 0   => ""
  100, 33, 1, 0  => "2:stuck"
  99, 33, 3, 0   => "2:stuck"
  99, 34, 1, 0   => ""
  32, 33, 3, 0   => ""
  10, 33, 4, 0   => "2:stuck"
  9, 33, 8, 0    => ""
  1, 33, 9, 0    => "2:stuck"
  0, 24, 48, 0   => ""
  0, 24, 71, 0   => "2:stuck 3:stuck 4:stuck"
}

test "a dead counter that skips some reports isn't an empty street" {
  var hours = List<Count?>.filled(7 * 24, 0)
  for day in [1, 3, 5] { hours[day * 24] = none }
  expect screen(week_with(hours), []).usable.is_empty()
}

test "a closure's zeros don't make the next night look stuck" {
  hours = set(busy(10), 24, 24 + 5, 0)
  expect flaws(hours) == "2:stuck 3:stuck"
  expect flaws(hours, [Mark { reason: :closure, from: date_of(1), through: date_of(1) }])
    == "2:closure"
}

test "a mark covers its first and last days" {
  festival = Mark { reason: :festival, from: date_of(4), through: date_of(5) }
  expect flaws(busy(10), [festival]) == "5:festival 6:festival"
}

type HourOfWeek = Int where 0 <= it < 7 * 24
type Length = Int where 1 <= it <= 30
type Jammed = u32 where 1 <= it <= 8

// A counter repeats a number for a while, or is silent.
data Spell { from: HourOfWeek, length: Length, count: Jammed? }

fn marks_of(reasons: [Reason?]) -> List<Mark> {
  var marks = List<Mark>()
  for day, reason in reasons {
    marks.push(Mark { reason: reason else continue, from: date_of(day), through: date_of(day) })
  }

  marks
}

test "marks never change whether another day is stuck at a number from 1 up" (
  spells: List<Spell>,
  reasons: [Reason?; 7],
) {
  var hours = busy(10)
  for spell in spells {
    hours = set(hours, spell.from, min(spell.length, 7 * 24 - spell.from), spell.count)
  }

  with_marks = screen(week_with(hours), marks_of(reasons)).left_out
  without = screen(week_with(hours), []).left_out
  expect with_marks.filter(day => reasons[day.date.weekday() - 1] is none)
    == without.filter(day => reasons[day.date.weekday() - 1] is none)
}

test "a marked day doesn't join two short runs into a long one" {
  hours = set(set(busy(10), 21, 3, 7), 48, 3, 7)
  expect flaws(hours, marks_of([none, :festival])) == "2:festival"
}

test "the unmarked end of a stuck run doesn't make a quiet street's zeros look stuck" {
  hours = set(busy(0), 24 + 23, 6, 99_999)
  expect flaws(hours, marks_of([none, none, :festival])) == "2:stuck 3:festival"
}

type Quiet = Int where 0 <= it <= 17
type Outage = Int where 1 <= it <= 90
type Wild = u32 where 200 <= it <= 100_000
type WildHours = List<(HourOfWeek, Wild)> where 1 <= it.size <= 5

test "wild hours tell us no more than if they hadn't been counted" (
  level: Quiet,
  outages: [(HourOfWeek, Outage)?; 3],
  wild_hours: WildHours,
  reasons: [Reason?; 7],
  has_marks: Bool,
) {
  var silent = List<Count?>.filled_by(7 * 24, hour => Count.of(level + hour % 3))
  for outage in outages {
    (from, length) = outage else continue
    silent = set(silent, from, min(length, 7 * 24 - from), 0)
  }

  var wild = copy silent
  for (hour, count) in wild_hours {
    silent[hour] = none
    wild[hour] = count
  }

  marks = if has_marks { marks_of(reasons) } else { List<Mark>() }
  expect flaws(wild, marks) == flaws(silent, marks).replace("missing_hours", "spike")
  expect screen(week_with(wild), marks).usable == screen(week_with(silent), marks).usable
}

test "a mark comes first, then stuck, then spike, and then missing_hours" {
  spiked = set(set(busy(10), 1, 1, none), 2, 1, 9999)
  expect flaws(spiked) == "1:spike"
  expect flaws(set(spiked, 9, 6, 7)) == "1:stuck"
  expect flaws(set(spiked, 9, 6, 7), marks_of([:closure])) == "1:closure"
}

test "a festival's crowds don't vouch for a spike on another day" {
  hours = busy(2000)[..24] + set(busy(10), 30, 1, 9999)[24..]
  expect flaws(hours) == ""
  expect flaws(hours, marks_of([:festival])) == "1:festival 2:spike"
}
