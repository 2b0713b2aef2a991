// These tests run the real server on a simulated network, disk and clock.
import server/scenarios { anonymous, kill, start }
import ./scenes { admin, log_in, site_json, with_server }

test "a site is saved, and survives a crash" with scenarios {
  with_server(() => {
    planner = admin()
    created = planner.put("/sites/elm", site_json("short"))
    expect created.status() == 201 and created.text_at("bicycle.directions.1") == "south"

    kill()
    start([])
    expect planner.put("/sites/elm", site_json("permanent")).status() == 200
  })
}

test "a stranger can't save a site" with scenarios {
  with_server(() => {
    expect anonymous().put("/sites/elm", site_json("short")).status() == 401
  })
}

test "a site needs a counter, a real time zone and distinct directions" with scenarios {
  with_server(() => {
    planner = admin()
    good = site_json("short")
    for body in [
      `{"name":"Elm Street","time_zone":"Europe/Oslo"}`,
      good.replace("Europe/Oslo", "Europe/Atlantis"),
      good.replace("south", "north"),
      good.replace(`"north","south"`, ""),
      good.replace("north", "North!"),
    ] {
      expect planner.put("/sites/elm", body).status() == 400
    }
  })
}

test "sites are listed a page at a time" with scenarios {
  with_server(() => {
    planner = admin()
    for id in ["oak", "elm", "ash"] { _ = planner.put("/sites/{id}", site_json("short")) }
    first = planner.get("/sites?limit=2")
    expect first.int_at("sites.size") == 2 and first.text_at("sites.0.id") == "ash"
    expect planner.get("/sites?cursor={first.text_at("next")}").text_at("sites.0.id") == "oak"
    expect planner.get("/sites/elm").text_at("time_zone") == "Europe/Oslo"
    expect planner.get("/sites/fir").status() == 404
  })
}

test "only the administrator adds and removes planners, and a removed one is signed out"
    with scenarios {
  with_server(() => {
    boss = admin()
    id = boss.post("/planners", `{"name":"ann","password":"ann password"}`).text_at("id")
    ann = log_in("ann")
    expect ann.put("/sites/elm", site_json("short")).status() == 201
    expect ann.get("/planners").int_at("planners.size") == 2
    expect ann.post("/planners", `{"name":"bo","password":"bo password"}`).status() == 403
    expect ann.delete("/planners/{id}").status() == 403

    expect boss.delete("/planners/{id}").status() == 204
    expect ann.get("/sites").status() == 401
    expect boss.get("/sites/elm").status() == 200
  })
}

test "a planner changes their password" with scenarios {
  with_server(() => {
    change = `{"old_password":"admin password","new_password":"a better secret"}`
    expect admin().put("/me/password", change).status() == 200
    expect anonymous().post("/login", "name=admin&password=admin+password", :form).status() == 401
    expect anonymous().post("/login", "name=admin&password=a+better+secret", :form).status() == 200
  })
}
