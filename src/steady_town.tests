// Helpers for scenes in 2025, in a town whose streets mostly carry the same traffic every day.
import time { Date }
import server/scenarios { Reply, TestClient }
import ./scenes { add_street, admin, send }

pub const monday = "2025-05-05"

pub fn date(text: Str) -> Date { Date.parse(text) else panic("that's a date") }

// The hours have `level` and one more in turn. That's 24 × level + 12 a day, or 252 by default.
pub fn steady(days: Size, level: Int = 10) -> List<Int> {
  List.filled_by(days * 24, hour => level + hour % 2)
}

// Steady traffic, with weekends tripled, and May to August quadrupled. It averages 799 a day.
pub fn leisure(from: Str, through: Str) -> List<Int> {
  date(from).through(date(through)).flat_map(day => {
    times = (if day.weekday() > 5 { 3 } else { 1 }) * (if day.month is 5..=8 { 4 } else { 1 })
    steady(1).map(count => count * times)
  })
}

// `from` is in hours since the first.
pub fn changed(take hours: List<Int>, from: Size, counts: [Int]) -> List<Int> {
  for index, count in counts { hours[from + index] = count }
  hours
}

// The position of an hour on this day of May, in a count that begins on `monday`.
pub fn in_may(day: Size, hour: Size) -> Size { (day - 5) * 24 + hour }

pub fn stored(planner: TestClient, id: Str) -> Reply {
  shown = planner.get("/sites/{id}/counts/bicycle?from=2025-01-01&through=2026-01-01")
  expect shown.status() == 200
  shown
}

pub fn add_count(planner: TestClient, id: Str, day: Str, counts: [Int], kind: Str = "short") {
  add_street(planner, id, kind)
  expect send(planner, id, day, counts).int_at("added") == counts.size
}

// The permanent counters a and b are steady all year.
pub fn planner_of_town() -> TestClient {
  planner = admin()
  for id in ["a", "b"] {
    add_count(planner, id, "2025-01-01", steady(365), "permanent")
  }

  planner
}

// A site's estimate, which has to be the same by either kind of factor, and in the list.
pub fn estimate_of(planner: TestClient, id: Str) -> Reply {
  path = "/years/2025/bicycle/estimates"
  (monthly, daily) = (planner.get("{path}/{id}"), planner.get("{path}/{id}?factors=daily"))
  for field in ["daily_average", "errors", "poor_fit", "group"] {
    expect monthly.json_at(field) == daily.json_at(field)
  }

  expect planner.get(path).body.contains(monthly.body)
  expect planner.get("{path}?factors=daily").body.contains(daily.body)
  monthly
}

// The town, where every factor is 1, with a short count s that has this week from `monday`.
pub fn planner_with_week(week: [Int]) -> TestClient {
  planner = planner_of_town()
  add_count(planner, "s", monday, week)
  planner
}

// The estimate of s, then each day of May that's used and isn't at 252, and then each that's left
// out. Together they have to be a whole week.
pub fn outcome(planner: TestClient) -> Text {
  reply = planner.get("/years/2025/bicycle/estimates/s")
  expect reply.int_at("days.size") + reply.int_at("left_out.size") == 7
  var parts: List<Text> = [reply.json_at("daily_average")]
  for (list, field) in [("days", "count"), ("left_out", "reason")] {
    for index in 0..reply.int_at("{list}.size") {
      day = reply.text_at("{list}.{index}.date").trim_prefix("2025-05-").trim_prefix("0")
      value = reply.text_at("{list}.{index}.{field}")
      if value != "252" { parts.push("{day}:{value}") }
    }
  }

  parts.join(" ")
}
