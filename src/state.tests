// These break the rules in `State.rules` on purpose. The routes never do, so nothing else would
// notice if one were weakened.
import ./model/counts { Count }
import ./model/site { Counter }

const elm = Site {
  name: "Elm Street",
  time_zone: "Europe/Oslo",
  bicycle: Counter { kind: :short, directions: ["north", "south"] },
}

const may_day = Date { year: 2026, month: 5, day: 1 }

fn counted_at(direction: Size, hour: Size, count: Count) -> CountedDay {
  var day = CountedDay.blank(2, 24)
  _ = day.record(direction, hour, count, "source:acme")
  day
}

// A day at Elm Street that the source had no part in.
fn others_key() -> (Text, Text, Date) { day_key("elm", :bicycle, may_day.with_day(3)) }

fn others_day() -> CountedDay {
  CountedDay { ..counted_at(1, 23, 0), posted_by: ["planner:acme", "source:acme-2"] }
}

// Whether a source that's assigned to Elm Street, and not to Oak Street, may make this edit.
fn source_may(make_edit: fn(edit State)) -> Bool {
  var before = State {}
  for id in ["elm", "oak"] { before.sites.put(id, elm) }
  before.sources.put("acme", Source { sites: ["elm"], key_id: "1" })
  before.days.put(day_key("elm", :bicycle, may_day), counted_at(1, 23, 0))
  before.days.put(others_key(), others_day())
  var after = copy before, tx = saved_state.fake_tx("key:1", Moment.epoch())
  make_edit(edit after)
  saved_state.run_rules(before, after, edit tx)
  tx.broken_rule is none
}

fn add_day(edit state: State, site_id: Str, mode: Mode, directions: Size) {
  state.days.put(
    day_key(site_id, mode, Date { ..may_day, day: 2 }),
    CountedDay.blank(directions, 24),
  )
}

test "only planners change sites, sources and marks" {
  festival = Mark { reason: :festival, from: may_day, through: may_day }
  expect not source_may(state => state.marks.put("1", festival))
  expect not source_may(state => state.sites.put("fir", elm))
  expect not source_may(state => state.sources.put("acme", Source { sites: ["oak"], key_id: "1" }))
}

test "a source only posts counts, and only for its own sites" {
  expect source_may(state => add_day(edit state, "elm", :bicycle, 2))
  expect not source_may(state => add_day(edit state, "oak", :bicycle, 2))
  expect not source_may(state => state.days.remove(day_key("elm", :bicycle, may_day)))
}

test "a counted day has each of its counter's directions" {
  expect not source_may(state => add_day(edit state, "elm", :bicycle, 1))
  expect not source_may(state => add_day(edit state, "elm", :vehicle, 2))
}

test "an hour that was counted stays counted, even if it was 0" {
  key = day_key("elm", :bicycle, may_day)
  expect source_may(state => state.days.put(key, counted_at(1, 23, 5)))
  for day in [counted_at(0, 23, 0), counted_at(1, 22, 0), CountedDay.blank(2, 23)] {
    expect not source_may(state => state.days.put(key, day))
  }
}

test "a source only adds hours to a day that it had no part in, even if it names itself there" {
  (direction, hour, count) = (each<Size>(0, 1), each<Size>(0, 23), each<Count>(0, 5))
  var day = others_day()
  _ = day.record(0, 12, 5, "source:acme")
  outcome = day.record(direction, hour, count, "source:acme")
  expect source_may(state => state.days.put(others_key(), day)) == (outcome != :replaced)
}

test "a source names the planner who issued its key, or nobody if that was never stored" {
  issuer = each<Text?>("bo", none)
  earlier = Source { sites: [], key_id: "1", key_issued_by: issuer }
  named = each<Text?>("ann", "bo", none)
  saved = Source { ..earlier, key_issued_by: named }
  expect saved.has_right_issuer(earlier, "ann") == (named == issuer)
  expect (Source { ..saved, key_id: "2" }).has_right_issuer(earlier, "ann") == (named == "ann")
  expect (Source { ..saved, key_id: none }).has_right_issuer(earlier, "ann") == (named is none)
}
