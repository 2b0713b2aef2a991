import tasks
import server/scenarios { TestClient, as_user, day, kill, start, wait }
import /src/scenes { add_planner, add_source, add_two_way_street, admin, log_in, send, with_server }

with scenarios

fn planner_with_sites() -> TestClient {
  planner = admin()
  for id in ["elm", "oak"] { add_two_way_street(planner, id) }
  planner
}

fn post_count(client: TestClient, site_id: Str) -> Int {
  send(client, site_id, "2026-05-04T08:00:00Z", [5]).status()
}

test "a source posts for the sites that it's assigned to now, and does nothing else" {
  with_server(() => {
    planner = planner_with_sites()
    acme = add_source(planner, "acme", "elm")
    expect post_count(acme, "elm") == 200 and post_count(acme, "oak") == 403
    shown = planner.get("/sites/elm/counts/bicycle?from=2026-05-04&through=2026-05-04")
    expect shown.json_at("days.0.posted_by") == `["source:acme"]`

    expect acme.get("/sites").status() == 401
    expect acme.put("/sources/acme", `{"sites":["oak"]}`).status() == 401
    expect acme.delete("/sites/elm/counts/bicycle/2026-05-04").status() == 401

    expect planner.put("/sources/acme", `{"sites":["fir"]}`).text_at("error") == "unknown_site"
    expect planner.put("/sources/acme", `{"sites":["oak"]}`).status() == 200
    expect post_count(acme, "elm") == 403 and post_count(acme, "oak") == 200
  })
}

test "a key ends when it's replaced or revoked" {
  with_server(() => {
    planner = planner_with_sites()
    first = add_source(planner, "acme", "elm")
    second = add_source(planner, "acme", "elm")
    expect post_count(first, "elm") == 401 and post_count(second, "elm") == 200
    expect planner.delete("/sources/acme/key").status() == 204
    expect post_count(second, "elm") == 401
    expect planner.get("/sources").json_at("sources.0.has_key") == "false"
  })
}

test "an old session needs the password to make a key" {
  with_server(() => {
    planner = planner_with_sites()
    expect planner.post("/sources/acme/key", `{}`).status() == 404
    _ = planner.put("/sources/acme", `{"sites":[]}`)
    wait(day)
    expect planner.post("/sources/acme/key", `{}`).status() == 403
    expect planner.post("/sources/acme/key", `{"password":"admin password"}`).status() == 201
  })
}

test "a source can't post for a site with a similar name, or for another source's site" {
  with_server(() => {
    planner = planner_with_sites()
    acme = add_source(planner, "acme", "elm")
    for id in ["el", "elm-north", "old-elm"] {
      add_two_way_street(planner, id)
      expect post_count(add_source(planner, id, id), id) == 200 and post_count(acme, id) == 403
    }
  })
}

fn listed_issuer(planner: TestClient) -> Text {
  planner.get("/sources").json_at("sources.0.key_issued_by")
}

test "a source names who issued its present key, even after they've left" {
  with_server(() => {
    boss = planner_with_sites()
    bo_id = add_planner(boss, "bo")
    expect boss.put("/sources/acme", `{"sites":["elm"]}`).json_at("key_issued_by") == "null"

    issued = log_in("bo").post("/sources/acme/key", `{}`)
    expect issued.text_at("key_issued_by") == "bo"
    expect boss.put("/sources/acme", `{"sites":["oak"]}`).text_at("key_issued_by") == "bo"
    expect boss.delete("/planners/{bo_id}").status() == 204
    kill()
    start([])
    expect listed_issuer(boss) == `"bo"`
    acme = as_user("acme").with_header("authorization", "Bearer {issued.text_at("key")}")
    expect post_count(acme, "oak") == 200

    expect boss.post("/sources/acme/key", `{}`).text_at("key_issued_by") == "admin"
    expect listed_issuer(boss) == `"admin"`
    expect boss.delete("/sources/acme/key").status() == 204
    expect boss.get("/sources").body
      == `{"sources":[{"id":"acme","sites":["oak"],"has_key":false,"key_issued_by":null}]}`
  })
}

test "when two planners issue keys at once, the one whose key works is named" {
  with_server(() => {
    boss = planner_with_sites()
    _ = add_planner(boss, "bo")
    _ = boss.put("/sources/acme", `{"sites":["elm"]}`)
    planners = [boss, log_in("bo")]
    simulate(only: [], () => {
      keys = tasks.map_index(2, at => planners[at].post("/sources/acme/key", `{}`).text_at("key"))
      working = keys.map(
        key => post_count(as_user("acme").with_header("authorization", "Bearer {key}"), "elm")
          == 200
      )
      expect working[0] != working[1]
      expect listed_issuer(boss) == if working[0] { `"admin"` } else { `"bo"` }
    })
  })
}
