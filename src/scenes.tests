// Helpers for the tests that run the whole server.
import json { Json }
import time { Date }
import server/scenarios { Reply, TestClient, anonymous, as_user }
import ./main
import ./method/shape { Pattern }
import ./method/town
import ./model/site { Mode }

pub fn with_server(scene: fn()) {
  scenarios.run(main.main, settings: ["ADMIN_NAME=admin", "ADMIN_PASSWORD=admin password"], scene)
}

pub fn log_in(name: Str) -> TestClient {
  as_user(name)
    .with_login(anonymous().post("/login", "name={name}&password={name}+password", :form))
}

pub fn admin() -> TestClient { log_in("admin") }

// Adds a planner that `log_in` can sign in as, and returns their id.
pub fn add_planner(boss: TestClient, name: Str) -> Text {
  account = json.object().put("name", name).put("password", "{name} password")
  boss.post("/planners", account.finish()).text_at("id")
}

// Each of `modes` gets a counter of this kind.
pub fn site_json(
  kind: Str,
  time_zone: Str = "Europe/Oslo",
  directions: List<Text> = ["north", "south"],
  modes: List<Mode> = [:bicycle, :vehicle],
) -> Text {
  var site = json.object().put("name", "A street").put("time_zone", time_zone)
  for mode in modes {
    site = site.object(mode.name, json.object().put("kind", kind).put("directions", directions))
  }

  site.finish()
}

// Adds a site for short counts of both modes, northbound and southbound.
pub fn add_two_way_street(planner: TestClient, id: Str, time_zone: Str = "Europe/Oslo") {
  expect planner.put("/sites/{id}", site_json("short", time_zone)).status() == 201
}

// Adds a northbound street that counts both modes. By default, its clocks never change.
pub fn add_street(planner: TestClient, id: Str, kind: Str, time_zone: Str = "UTC") {
  expect planner.put("/sites/{id}", site_json(kind, time_zone, ["north"])).status() == 201
}

// Marks one day at a site or, without one, in the whole city. Returns the mark's id.
pub fn mark(planner: TestClient, reason: Str, day: Str, site_id: Str? = none) -> Text {
  var body = json.object().put("reason", reason).put("from", day).put("through", day)
  if site_id is some(id) { body = body.put("site", id) }
  added = planner.post("/marks", body.finish())
  expect added.status() == 201
  added.text_at("id")
}

// `start` is a time, or else a date that stands for its midnight in UTC.
pub fn upload_json<T: Json>(
  start: Str,
  counts: [T],
  minutes: Int? = none,
  direction: Str = "north",
) -> Text {
  time_of_day = if start.contains("T") { "" } else { "T00:00:00Z" }
  var upload = json.object().put("direction", direction).put("start", "{start}{time_of_day}")
  if minutes is some(length) { upload = upload.put("minutes", length) }
  upload.put("counts", counts).finish()
}

pub fn send<T: Json>(
  client: TestClient,
  site_id: Str,
  start: Str,
  counts: [T],
  minutes: Int? = none,
  direction: Str = "north",
  mode: Mode = :bicycle,
) -> Reply {
  client.post("/sites/{site_id}/counts/{mode.name}", upload_json(start, counts, minutes, direction))
}

// Sends hourly counts that have to be accepted.
pub fn post<T: Json>(
  client: TestClient,
  site_id: Str,
  start: Str,
  counts: [T],
  direction: Str = "north",
  mode: Mode = :bicycle,
) {
  expect send(client, site_id, start, counts, direction: direction, mode: mode).status() == 200
}

// Adds a source that's assigned to one site, and signs in with its key.
pub fn add_source(planner: TestClient, id: Str, site_id: Str) -> TestClient {
  _ = planner.put("/sources/{id}", "\{\"sites\":[\"{site_id}\"]}")
  key = planner.post("/sources/{id}/key", "\{}").text_at("key")
  as_user(id).with_header("authorization", "Bearer {key}")
}

// Posts the made-up town's traffic for consecutive dates. Every other hour has one traveler more,
// and the rest one fewer, so that the counter doesn't look stuck.
pub fn post_traffic(
  client: TestClient,
  site_id: Str,
  pattern: Pattern,
  size: Int,
  dates: [Date],
  mode: Mode = :bicycle,
) {
  counts = dates.flat_map(
    date => List.filled_by(24, hour => size * town.units(pattern, date, hour) + hour % 2 * 2 - 1)
  )
  post(client, site_id, "{dates[0]}", counts, mode: mode)
}

pub fn add_permanent(
  planner: TestClient,
  id: Str,
  pattern: Pattern,
  size: Int,
  mode: Mode = :bicycle,
) {
  add_street(planner, id, "permanent")
  post_traffic(planner, id, pattern, size, town.whole_year(), mode)
}
