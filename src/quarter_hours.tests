// Uploads by the quarter hour and the half hour, through the whole server.
import json
import random
import tasks
import server/scenarios { Reply, TestClient }
import ./scenes { add_source, add_street, admin, send, upload_json, with_server }
import ./steady_town { monday, stored }

with scenarios

const eight = "2025-05-05T08:00:00Z"

fn planner_with_street() -> TestClient {
  planner = admin()
  add_street(planner, "s", "short")
  planner
}

// The hours from 08:00, 09:00 and 10:00 on the first day that s has.
fn morning(planner: TestClient) -> Text {
  shown = stored(planner, "s")
  [8, 9, 10].map(hour => shown.json_at("days.0.hours.north.{hour}")).join(" ")
}

fn days(planner: TestClient, id: Str = "s") -> Reply {
  planner.get("/years/2025/bicycle/days/{id}")
}

fn repeated(counts: [Int], times: Size) -> List<Int?> {
  List.filled_by(counts.size * times, index => some(counts[index % counts.size]))
}

test "quarters are added up into hours, which halves and whole hours then replace" {
  with_server(() => {
    planner = planner_with_street()
    quarters: List<Int?> = [1, 2, 3, 4, 10, 0, 0, 5, 0, 0, 0, 0]
    expect send(planner, "s", eight, quarters, minutes: 15).body
      == `{"added":3,"replaced":0,"unchanged":0}`
    expect morning(planner) == "10 15 0"
    expect send(planner, "s", eight, quarters, minutes: 15).body
      == `{"added":0,"replaced":0,"unchanged":3}`

    expect send(planner, "s", eight, [4, 6, 8, 8], minutes: 30).body
      == `{"added":0,"replaced":1,"unchanged":1}`
    expect morning(planner) == "10 16 0"
    expect send(planner, "s", eight, [11]).body == `{"added":0,"replaced":1,"unchanged":0}`
    expect send(planner, "s", eight, [11], minutes: 60).body
      == `{"added":0,"replaced":0,"unchanged":1}`
  })
}

test "a number or an hour's sum that's out of range saves nothing" {
  with_server(() => {
    planner = planner_with_street()
    too_many = send(planner, "s", eight, [1, 1, 1, 1, 25_000, 25_000, 25_000, 25_001], minutes: 15)
    expect too_many.status() == 400
    expect too_many.text_at("message")
      == "counts: the hour from counts[4] must add up to at most 100000"
    expect send(planner, "s", eight, [5, -1, 0, 0], minutes: 15).status() == 400
    expect stored(planner, "s").int_at("days.size") == 0
    expect send(planner, "s", eight, [100_000, 0, 0, 0], minutes: 15).int_at("added") == 1
  })
}

test "minutes is 15, 30 or 60" {
  with_server(() => {
    planner = planner_with_street()
    good = upload_json(eight, List<Int?>.filled(12, 1), minutes: 15)
    for minutes in ["0", "5", "45", "120", "20", "-15", "15.5", "null", `"15"`] {
      refused = planner.post("/sites/s/counts/bicycle", good.replace("15", minutes))
      expect refused.status() == 400 and refused.text_at("field") == "minutes"
    }
  })
}

test "an hour that isn't over is refused, even if the quarters that were sent are" {
  with_server(() => {
    planner = planner_with_street()
    scenarios.wait(40m)  // from just after 09:00 UTC
    for refused in [
      send(planner, "s", "2027-03-01T10:00:00Z", List<Int?>.filled(12, 1), minutes: 15),
      send(planner, "s", "2027-03-01T09:00:00Z", [1, 1, none, none], minutes: 15),
      send(planner, "s", "2027-03-01T08:00:00Z", [1, 1, 1, 1, 1], minutes: 15),
    ] {
      expect refused.status() == 400 and refused.text_at("error") == "future_hour"
    }

    expect send(planner, "s", "2027-03-01T08:00:00Z", [1, 1, 1, 1, none], minutes: 15)
        .int_at("added")
      == 1
  })
}

test "an hour that lacks a period is reported as incomplete, and neither stores nor erases a count" {
  with_server(() => {
    planner = planner_with_street()
    expect send(planner, "s", eight, [1, 2, none, none, 1, 2, 3, 4, 9, 9], minutes: 15).body
      == `{"added":1,"replaced":0,"unchanged":0,"incomplete":2}`
    expect morning(planner) == "null 10 null"

    expect send(planner, "s", eight, [none, 7, 5], minutes: 30).body
      == `{"added":0,"replaced":0,"unchanged":0,"incomplete":2}`
    expect send(planner, "s", eight, List<Int?>.filled(4, none), minutes: 30).body
      == `{"added":0,"replaced":0,"unchanged":0}`
    expect morning(planner) == "null 10 null"

    expect send(planner, "s", eight, [1, 2, 3, 4], minutes: 15).int_at("added") == 1
    expect morning(planner) == "10 10 null"
  })
}

test "a day that lacks one quarter isn't usable" {
  with_server(() => {
    planner = planner_with_street()
    var quarters = repeated([5, 5, 5, 5, 5, 5, 5, 6], 12)
    if each(true, false) { quarters[33] = none } else { quarters.truncate(95) }
    expect send(planner, "s", monday, quarters, minutes: 15).int_at("added") == 23
    expect days(planner).json_at("left_out") == `[{"date":"2025-05-05","reason":"missing_hours"}]`
  })
}

test "quarters follow the site's clock" {
  with_server(() => {
    planner = admin()
    add_street(planner, "s", "short", "Europe/Oslo")
    rising = List.filled_by(100, index => some(index + 1))
    expect send(planner, "s", "2025-10-26T00:00:00+02:00", rising, minutes: 15).int_at("added")
      == 25
    expect stored(planner, "s").json_at("days.0.hours.north")
      == json.encode(List.filled_by(25, hour => 10 + 16 * hour))
    expect days(planner).json_at("usable") == `[{"date":"2025-10-26","count":5050}]`

    id = "kolkata"
    add_street(planner, id, "short", "Asia/Kolkata")
    expect send(planner, id, "2025-05-05T00:00:00+05:30", [1, 2, 3, 4], minutes: 15).int_at("added")
      == 1
    expect stored(planner, id).int_at("days.0.hours.north.0") == 10
    for refused in [
      send(planner, id, monday, [1, 2, 3, 4], minutes: 15),
      send(planner, id, "2025-05-05T00:15:00+05:30", [2, 3, 4], minutes: 15),
    ] {
      expect refused.status() == 400 and refused.text_at("error") == "not_on_the_hour"
    }
  })
}

test "it's the hours that are screened, and not the quarters" {
  with_server(() => {
    planner = planner_with_street()
    _ = send(planner, "s", monday, repeated([5, 5, 5, 5, 5, 5, 5, 6], 12), minutes: 15)
    expect days(planner).json_at("usable") == `[{"date":"2025-05-05","count":492}]`

    add_street(planner, "t", "short")
    _ = send(planner, "t", monday, repeated([1, 2, 3, 4, 4, 3, 2, 1], 12), minutes: 15)
    expect days(planner, "t").json_at("left_out") == `[{"date":"2025-05-05","reason":"stuck"}]`
  })
}

fn add_year_of_halves(planner: TestClient) {
  add_street(planner, "a", "permanent")
  halves = repeated([5, 5, 5, 6], 365 * 12)
  expect send(planner, "a", "2025-01-01", halves, minutes: 30).int_at("added") == 8760
}

const estimates = "/years/2025/bicycle/estimates"

test "a source's quarters are scaled by a permanent counter's halves" {
  with_server(() => {
    planner = planner_with_street()
    add_year_of_halves(planner)
    measured = planner.get("{estimates}/a")
    expect measured.text_at("method") == "measured" and measured.int_at("daily_average") == 252

    acme = add_source(planner, "acme", "s")
    expect send(acme, "s", monday, repeated([1, 2, 3, 4, 2, 2, 3, 4], 84), minutes: 15)
        .int_at("added")
      == 168
    for factors in ["monthly", "daily"] {
      estimate = planner.get("{estimates}/s?factors={factors}")
      expect estimate.int_at("daily_average") == 252 and estimate.int_at("days.size") == 7
      for day in 0..7 {
        expect estimate.json_at("days.{day}.posted_by") == `["source:acme"]`
      }
    }
  })
}

// The same traffic in periods that are twice as long, as a contractor would have added it up.
fn paired(counts: [Int?]) -> List<Int?> {
  counts.chunks(2).map(pair => if pair is [some(a), some(b)] { some(a + b) } else { none })
}

test "a noisy week with gaps gives the same hours and estimates by periods of any length" {
  with_server(() => {
    planner = admin()
    add_year_of_halves(planner)
    var rng = random.new(1)
    var quarters = List.filled_by(7 * 96, _ => some(Int(rng.below(40))))
    for gap in [100, 203, 204] { quarters[gap] = none }
    halves = paired(quarters)
    for (minutes, counts) in [(60, paired(halves)), (30, halves), (15, quarters)] {
      id = "by-{minutes}"
      add_street(planner, id, "short")
      expect send(planner, id, monday, counts, minutes).int_at("added") == 165
      expect stored(planner, id).body == stored(planner, "by-60").body
      for factors in ["monthly", "daily"] {
        estimate = planner.get("{estimates}/{id}?factors={factors}")
        expect estimate.int_at("days.size") == 5
        expect estimate.body.replace(id, "by-60")
          == planner.get("{estimates}/by-60?factors={factors}").body
      }
    }
  })
}

// This runs many times, with crashes, power losses and disk faults, and the uploads in any order.
test "whatever fails, an hour that's sent at once in periods of each length is counted once" {
  with_server(() => {
    planner = planner_with_street()
    uploads: List<(Int, List<Int?>)> = [
      (15, [1, 2, 3, 4, 9]),
      (30, [3, 7, 9, 11]),
      (60, [10, 20, 30]),
    ]
    replies = simulate(
      () => tasks.map_index(3, i => send(planner, "s", eight, uploads[i].1, minutes: uploads[i].0))
    )
    for i, reply in replies {
      retry = send(planner, "s", eight, uploads[i].1, minutes: uploads[i].0)
      expect retry.int_at("replaced") == 0
      if reply.end is :status(200) { expect retry.int_at("added") == 0 }
    }

    expect morning(planner) == "10 20 30"
  })
}

const leap_year = "2024-01-01"

test "an upload covers up to 366 days, whatever its periods are" {
  with_server(() => {
    planner = planner_with_street()
    expect send(planner, "s", leap_year, repeated([25_000], 35_136), minutes: 15).int_at("added")
      == 8784
    expect send(planner, "s", leap_year, repeated([50_000], 17_568), minutes: 30)
        .int_at("unchanged")
      == 8784
    for (minutes, size) in [(15, 35_140), (15, 35_137), (30, 17_570), (60, 8785), (15, 0)] {
      expect send(planner, "s", leap_year, repeated([1], size), minutes).status() == 400
    }
  })
}

test "a body has more room for shorter periods, and no more than it had for hours" {
  with_server(() => {
    planner = planner_with_street()
    limits: List<(Int?, Size)> = [(none, 262_144), (60, 262_144), (30, 524_288), (15, 1_048_576)]
    for (minutes, limit) in limits {
      largest = upload_json(eight, [1, 2, 3, 4], minutes).pad_end(limit)
      expect planner.post("/sites/s/counts/bicycle", largest).status() == 200
      expect planner.post("/sites/s/counts/bicycle", largest + " ").status() == 413
    }
  })
}
