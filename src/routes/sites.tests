import server/scenarios { anonymous, kill, start }
import /src/scenes { add_two_way_street, admin, site_json, with_server }

with scenarios

test "a site is saved, and survives a crash" {
  with_server(() => {
    planner = admin()
    created = planner.put("/sites/elm", site_json("short"))
    expect created.status() == 201 and created.text_at("bicycle.directions.1") == "south"

    kill()
    start([])
    expect planner.put("/sites/elm", site_json("permanent")).status() == 200
  })
}

test "a stranger can't save a site" {
  with_server(() => {
    expect anonymous().put("/sites/elm", site_json("short")).status() == 401
  })
}

test "a site needs a counter, a real time zone and distinct directions" {
  with_server(() => {
    planner = admin()
    for body in [
      site_json("short", modes: []),
      site_json("short", "Europe/Atlantis"),
      site_json("short", directions: ["north", "north"]),
      site_json("short", directions: []),
      site_json("short", directions: ["North!", "south"]),
    ] {
      expect planner.put("/sites/elm", body).status() == 400
    }
  })
}

test "sites are listed a page at a time" {
  with_server(() => {
    planner = admin()
    for id in ["oak", "elm", "ash"] { add_two_way_street(planner, id) }
    first = planner.get("/sites?limit=2")
    expect first.int_at("sites.size") == 2 and first.text_at("sites.0.id") == "ash"
    expect planner.get("/sites?cursor={first.text_at("next")}").text_at("sites.0.id") == "oak"
    expect planner.get("/sites/elm").text_at("time_zone") == "Europe/Oslo"
    expect planner.get("/sites/fir").status() == 404
  })
}
