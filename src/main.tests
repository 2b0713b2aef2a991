// These tests run the real server on a simulated network, disk and clock.
import json
import server/access_test { Customer }
import server/request_search
import server/scenarios { anonymous, kill, start }
import ./method/town { on }
import ./scenes { add_source, add_street, post_traffic, admin, log_in, site_json, with_server }

test "a site is saved, and survives a crash" with scenarios {
  with_server(() => {
    planner = admin()
    created = planner.put("/sites/elm", site_json("short"))
    expect created.status() == 201 and created.text_at("bicycle.directions.1") == "south"

    kill()
    start([])
    expect planner.put("/sites/elm", site_json("permanent")).status() == 200
  })
}

test "a stranger can't save a site" with scenarios {
  with_server(() => {
    expect anonymous().put("/sites/elm", site_json("short")).status() == 401
  })
}

test "a site needs a counter, a real time zone and distinct directions" with scenarios {
  with_server(() => {
    planner = admin()
    good = site_json("short")
    for body in [
      `{"name":"Elm Street","time_zone":"Europe/Oslo"}`,
      good.replace("Europe/Oslo", "Europe/Atlantis"),
      good.replace("south", "north"),
      good.replace(`"north","south"`, ""),
      good.replace("north", "North!"),
    ] {
      expect planner.put("/sites/elm", body).status() == 400
    }
  })
}

test "sites are listed a page at a time" with scenarios {
  with_server(() => {
    planner = admin()
    for id in ["oak", "elm", "ash"] { _ = planner.put("/sites/{id}", site_json("short")) }
    first = planner.get("/sites?limit=2")
    expect first.int_at("sites.size") == 2 and first.text_at("sites.0.id") == "ash"
    expect planner.get("/sites?cursor={first.text_at("next")}").text_at("sites.0.id") == "oak"
    expect planner.get("/sites/elm").text_at("time_zone") == "Europe/Oslo"
    expect planner.get("/sites/fir").status() == 404
  })
}

test "only the administrator adds and removes planners, and a removed one is signed out"
    with scenarios {
  with_server(() => {
    boss = admin()
    id = boss.post("/planners", `{"name":"ann","password":"ann password"}`).text_at("id")
    ann = log_in("ann")
    expect ann.put("/sites/elm", site_json("short")).status() == 201
    expect ann.get("/planners").int_at("planners.size") == 2
    expect ann.post("/planners", `{"name":"bo","password":"bo password"}`).status() == 403
    expect ann.delete("/planners/{id}").status() == 403

    expect boss.delete("/planners/{id}").status() == 204
    expect ann.get("/sites").status() == 401
    expect boss.get("/sites/elm").status() == 200
  })
}

test "a planner changes their password" with scenarios {
  with_server(() => {
    change = `{"old_password":"admin password","new_password":"a better secret"}`
    expect admin().put("/me/password", change).status() == 200
    expect anonymous().post("/login", "name=admin&password=admin+password", :form).status() == 401
    expect anonymous().post("/login", "name=admin&password=a+better+secret", :form).status() == 200
  })
}

// A planner, a site with a week's count and a mark, and the contractor who counted it.
fn set_up_team(name: Str) -> Customer {
  boss = admin()
  _ = boss.post(
    "/planners",
    json.object().put("name", name).put("password", "first {name} secret").finish(),
  )
  passwords =
    json.object().put("old_password", "first {name} secret").put("new_password", "{name} password")
  first_login = anonymous().post("/login", "name={name}&password=first+{name}+secret", :form)
  _ = scenarios.as_user(name).with_login(first_login).put("/me/password", passwords.finish())
  planner = log_in(name)
  _ = planner.put("/sites/{name}-avenue", site_json("permanent"))
  add_street(planner, "{name}-street", "short")
  source = add_source(planner, "{name}-counts", "{name}-street")
  post_traffic(source, "{name}-street", :commuter, 2, on(5, 4).through(on(5, 10)))
  _ = planner.post("/marks", `{"reason":"festival","from":"2026-05-09","through":"2026-05-09"}`)
  _ = planner.get("/sites/{name}-street/counts/bicycle?from=2026-05-04&through=2026-05-10")
  _ = planner.delete("/sites/{name}-street/counts/bicycle/2026-05-10")
  _ = planner.delete("/sites/{name}-street/counts/bicycle/2026-05-08?force=true")

  for report in ["days/{name}-street", "groups", "accuracy", "estimates", "factors/2026-05-04"] {
    expect planner.get("/years/2026/bicycle/{report}").status() == 200
  }

  Customer {
    people: [planner, source],
    staff: [boss],
    staff_only: ["POST DELETE /planners/*"],
    refused: [
      (source, "GET PUT DELETE /*"),
      (source, "POST /* except /sites/:site_id/counts/:mode /login"),
    ],
  }
}

// The city's planners share everything, so this tests what guests, sources and planners may call.
test "each route refuses those who may not use it" with scenarios {
  set_time_limit(5m)

  // One site's estimate needs a year of counts, which is too much to send to each of this test's
  // servers. routes/estimates.tests covers that route.
  access_test.run(with_server, set_up_team, [
    :shared("/*"),
    :untested("GET /years/:year/:mode/estimates/:site_id"),
  ])
}

// This sends generated requests, and fails if one breaks a rule in state.stet, panics or gets
// a 500.
test "no sequence of requests breaks a rule" (seed: request_search.Seed) with scenarios {
  set_time_limit(5m)
  request_search.run(with_server, seed, set_up_team)
}
