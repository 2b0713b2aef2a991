// These tests run the real server on a simulated network, disk and clock.
import server/scenarios { anonymous, kill, start }
import ./scenes { admin, site_json, with_server }

test "a site is saved, and survives a crash" with scenarios {
  with_server(() => {
    planner = admin()
    created = planner.put("/sites/elm", site_json("short"))
    expect created.status() == 201 and created.text_at("bicycle.directions.1") == "south"

    kill()
    start([])
    expect planner.put("/sites/elm", site_json("permanent")).status() == 200
  })
}

test "a stranger can't save a site" with scenarios {
  with_server(() => {
    expect anonymous().put("/sites/elm", site_json("short")).status() == 401
  })
}

test "a site needs a counter, a real time zone and distinct directions" with scenarios {
  with_server(() => {
    planner = admin()
    good = site_json("short")
    for body in [
      `{"name":"Elm Street","time_zone":"Europe/Oslo"}`,
      good.replace("Europe/Oslo", "Europe/Atlantis"),
      good.replace("south", "north"),
      good.replace(`"north","south"`, ""),
      good.replace("north", "North!"),
    ] {
      expect planner.put("/sites/elm", body).status() == 400
    }
  })
}
