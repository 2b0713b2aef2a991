import server/scenarios { TestClient }
import /src/scenes { admin, site_json, upload_json, with_server }

with scenarios

fn post_both_ways(client: TestClient, path: Str, start: Str, counts: [Int?]) {
  for direction in ["north", "south"] {
    expect client.post(path, upload_json(direction, start, json.encode(counts))).status() == 200
  }
}

fn working(hours: Size) -> List<Int?> { List.filled_by(hours, hour => some(10 + hour % 2)) }

test "the days when the clocks change are whole with 23 and 25 hours" {
  with_server(() => {
    planner = admin()
    _ = planner.put("/sites/elm", site_json("short"))
    post_both_ways(planner, "/sites/elm/counts/bicycle", "2026-03-29T00:00:00+01:00", working(23))
    post_both_ways(planner, "/sites/elm/counts/bicycle", "2026-10-25T00:00:00+02:00", working(24))
    days = planner.get("/years/2026/bicycle/days/elm")
    expect days.json_at("usable") == `[{"date":"2026-03-29","count":482}]`
    expect days.json_at("left_out") == `[{"date":"2026-10-25","reason":"missing_hours"}]`
  })
}

test "a counter that sticks over New Year spoils a day of each year" {
  with_server(() => {
    planner = admin()
    _ = planner.put("/sites/elm", site_json("short"))
    hours = working(21) + List<Int?>.filled(6, 40) + working(21)
    post_both_ways(planner, "/sites/elm/counts/vehicle", "2025-12-31T00:00:00+01:00", hours)
    expect planner.get("/years/2025/vehicle/days/elm").json_at("left_out")
      == `[{"date":"2025-12-31","reason":"stuck"}]`
    expect planner.get("/years/2026/vehicle/days/elm").json_at("left_out")
      == `[{"date":"2026-01-01","reason":"stuck"}]`
  })
}

test "a site's mark applies there, and the city's everywhere" {
  with_server(() => {
    planner = admin()
    for id in ["elm", "oak"] {
      _ = planner.put("/sites/{id}", site_json("short"))
      post_both_ways(
        planner,
        "/sites/{id}/counts/bicycle",
        "2026-05-04T00:00:00+02:00",
        working(72),
      )
    }

    _ = planner.post(
      "/marks",
      `{"reason":"closure","from":"2026-05-04","through":"2026-05-04","site":"elm"}`,
    )
    _ = planner.post("/marks", `{"reason":"festival","from":"2026-05-06","through":"2029-01-01"}`)
    expect planner.get("/years/2026/bicycle/days/elm").int_at("usable.size") == 1
    expect planner.get("/years/2026/bicycle/days/oak").json_at("left_out")
      == `[{"date":"2026-05-06","reason":"festival"}]`
  })
}
