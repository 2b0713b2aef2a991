// Helpers for the tests that run the whole server.
import json
import time { Date }
import server/scenarios { TestClient, anonymous, as_user }
import ./main
import ./method/shape { Pattern }
import ./method/town
import ./model/site { Mode }

pub fn with_server(scene: fn()) {
  scenarios.run(main.main, settings: ["ADMIN_NAME=admin", "ADMIN_PASSWORD=admin password"], scene)
}

pub fn log_in(name: Str) -> TestClient {
  as_user(name)
    .with_login(anonymous().post("/login", "name={name}&password={name}+password", :form))
}

pub fn admin() -> TestClient { log_in("admin") }

// A site in Oslo where both modes are counted northbound and southbound.
pub fn site_json(kind: Str) -> Text {
  counter = `{"kind":"KIND","directions":["north","south"]}`.replace("KIND", kind)
  `{"name":"A street","time_zone":"Europe/Oslo","bicycle":BOTH,"vehicle":BOTH}`.replace(
    "BOTH",
    counter,
  )
}

// `counts` is a JSON list.
pub fn upload_json(direction: Str, start: Str, counts: Str) -> Text {
  "\{\"direction\":\"{direction}\",\"start\":\"{start}\",\"counts\":{counts}}"
}

// Adds a source that's assigned to one site, and signs in with its key.
pub fn add_source(planner: TestClient, id: Str, site_id: Str) -> TestClient {
  _ = planner.put("/sources/{id}", "\{\"sites\":[\"{site_id}\"]}")
  key = planner.post("/sources/{id}/key", "\{}").text_at("key")
  as_user(id).with_header("authorization", "Bearer {key}")
}

// Adds a one-way street in a zone whose clocks never change.
pub fn add_street(planner: TestClient, id: Str, kind: Str) {
  site = site_json(kind).replace(`,"south"`, "").replace("Europe/Oslo", "UTC")
  expect planner.put("/sites/{id}", site).status() == 201
}

// Posts the made-up town's traffic for consecutive dates. Every other hour has one traveler more,
// and the rest one fewer, so that the counter doesn't look stuck.
pub fn post_traffic(
  client: TestClient,
  site_id: Str,
  pattern: Pattern,
  size: Int,
  dates: [Date],
  mode: Mode = :bicycle,
) {
  counts = dates.flat_map(
    date => List.filled_by(24, hour => size * town.units(pattern, date, hour) + hour % 2 * 2 - 1)
  )
  upload = upload_json("north", "{dates[0]}T00:00:00Z", json.encode(counts))
  expect client.post("/sites/{site_id}/counts/{mode.name}", upload).status() == 200
}

pub fn add_permanent(
  planner: TestClient,
  id: Str,
  pattern: Pattern,
  size: Int,
  mode: Mode = :bicycle,
) {
  add_street(planner, id, "permanent")
  post_traffic(planner, id, pattern, size, town.whole_year(), mode)
}
