// Helpers for the tests that run the whole server.
import server/scenarios { TestClient, anonymous, as_user }
import ./main

pub fn with_server(scene: fn()) {
  scenarios.run(main.main, settings: ["ADMIN_NAME=admin", "ADMIN_PASSWORD=admin password"], scene)
}

pub fn log_in(name: Str) -> TestClient {
  as_user(name)
    .with_login(anonymous().post("/login", "name={name}&password={name}+password", :form))
}

pub fn admin() -> TestClient { log_in("admin") }

// A site in Oslo where both modes are counted northbound and southbound.
pub fn site_json(kind: Str) -> Text {
  counter = `{"kind":"KIND","directions":["north","south"]}`.replace("KIND", kind)
  `{"name":"A street","time_zone":"Europe/Oslo","bicycle":BOTH,"vehicle":BOTH}`.replace(
    "BOTH",
    counter,
  )
}

// `counts` is a JSON list.
pub fn upload_json(direction: Str, start: Str, counts: Str) -> Text {
  "\{\"direction\":\"{direction}\",\"start\":\"{start}\",\"counts\":{counts}}"
}

// Adds a source that's assigned to one site, and signs in with its key.
pub fn add_source(planner: TestClient, id: Str, site_id: Str) -> TestClient {
  _ = planner.put("/sources/{id}", "\{\"sites\":[\"{site_id}\"]}")
  key = planner.post("/sources/{id}/key", "\{}").text_at("key")
  as_user(id).with_header("authorization", "Bearer {key}")
}
