import tasks
import server/scenarios { TestClient }
import /src/scenes { add_two_way_street, admin, send, site_json, upload_json, with_server }

with scenarios

const bicycles = "/sites/elm/counts/bicycle"
const in_may = "{bicycles}?from=2026-05-01&through=2026-05-31"
const late_evening = "2026-05-04T22:00:00+02:00"

fn planner_with_site() -> TestClient {
  planner = admin()
  add_two_way_street(planner, "elm")
  planner
}

test "counts are filed by local day, and what wasn't counted stays null" {
  with_server(() => {
    planner = planner_with_site()
    expect send(planner, "elm", late_evening, [7, none, 0, 3]).int_at("added") == 3
    shown = planner.get(in_may)
    expect shown.int_at("days.size") == 2 and shown.text_at("days.1.date") == "2026-05-05"
    expect shown.json_at("days.0.hours.north") == "[{"null,".repeat(22)}7,null]"
    expect shown.json_at("days.1.hours.north") == "[0,3{",null".repeat(22)}]"
    expect shown.json_at("days.1.hours.south") == "[null{",null".repeat(23)}]"
    expect shown.json_at("days.0.posted_by") == `["planner:admin"]`
    expect planner.get(in_may.replace("bicycle", "vehicle")).int_at("days.size") == 0
  })
}

test "a count that's sent again replaces the first, and null erases nothing" {
  with_server(() => {
    planner = planner_with_site()
    _ = send(planner, "elm", late_evening, [7, 8, 9])
    expect send(planner, "elm", late_evening, [7, none, 4, 1]).body
      == `{"added":1,"replaced":1,"unchanged":1}`
    shown = planner.get(in_may)
    expect shown.int_at("days.0.hours.north.22") == 7 and shown.int_at("days.0.hours.north.23") == 8
    expect shown.int_at("days.1.hours.north.0") == 4
  })
}

test "a bad upload saves nothing" {
  with_server(() => {
    planner = planner_with_site()
    for counts in [List<Int>(), [1, -1], [1, 100_001]] {
      expect send(planner, "elm", late_evening, counts).status() == 400
    }

    expect send(planner, "elm", late_evening, [1.0, 2.5]).status() == 400
    expect send(planner, "elm", "2026-05-04T22:30:00+02:00", [1]).text_at("error")
      == "not_on_the_hour"
    expect send(planner, "elm", "1969-12-31T00:00:00Z", [1]).status() == 400
    expect send(planner, "elm", "9999-12-31T23:00:00Z", [none, 1]).text_at("error") == "future_hour"
    expect send(planner, "elm", late_evening, [1], direction: "east").text_at("field")
      == "direction"
    expect send(planner, "oak", late_evening, [1]).status() == 404
    expect planner.get(in_may).int_at("days.size") == 0

    // It's just after 09:00 UTC.
    expect send(planner, "elm", "2027-03-01T08:00:00Z", [5, 0]).text_at("error") == "future_hour"
    expect send(planner, "elm", "2027-03-01T08:00:00Z", [5, none]).int_at("added") == 1
  })
}

test "a count that's out of range is told the true limits" {
  with_server(() => {
    planner = planner_with_site()
    for count in [-1, 100_001, 4_294_967_296] {
      refused = send(planner, "elm", late_evening, [1, count])
      expect refused.status() == 400
      expect refused.text_at("message") == "counts[1]: must be 0 to 100000"
    }
  })
}

test "a counter's directions and time zone are fixed while it has counts" {
  with_server(() => {
    planner = planner_with_site()
    _ = send(planner, "elm", late_evening, [7])
    swapped = site_json("short", directions: ["south", "north"])
    expect planner.put("/sites/elm", swapped).status() == 409
    expect planner.put("/sites/elm", site_json("short", "Europe/London")).status() == 409
    expect planner.put("/sites/elm", site_json("permanent")).status() == 200

    expect planner.delete("{bicycles}/2026-05-05").status() == 404
    expect planner.delete("{bicycles}/2026-05-04").status() == 204
    expect planner.put("/sites/elm", swapped).status() == 200
  })
}

test "a counter of either mode is fixed by its own counts" {
  with_server(() => {
    planner = planner_with_site()
    (counted, other) = each((Mode.bicycle, Mode.vehicle), (Mode.vehicle, Mode.bicycle))
    scenes.post(planner, "elm", late_evening, [7], mode: counted)
    for (kept, status) in [(other, 409), (counted, 200)] {
      expect planner.put("/sites/elm", site_json("short", modes: [kept])).status() == status
    }
  })
}

test "removing a day leaves the other days, the other mode and the other sites" {
  with_server(() => {
    planner = planner_with_site()
    add_two_way_street(planner, "oak")
    paths = [bicycles, "/sites/elm/counts/vehicle", "/sites/oak/counts/bicycle"]
    for path in paths { _ = planner.post(path, upload_json(late_evening, [7, 8, 9])) }

    expect planner.delete("{bicycles}/2026-05-04").status() == 204
    expect paths.map(path => planner.get(in_may.replace(bicycles, path)).int_at("days.size"))
      == [1, 2, 2]
    expect planner.get(in_may).text_at("days.0.date") == "2026-05-05"
  })
}

test "a device's clock may be five minutes fast" {
  with_server(() => {
    planner = planner_with_site()
    scenarios.wait(54m)  // from just after 09:00 UTC
    expect send(planner, "elm", "2027-03-01T09:00:00Z", [5]).text_at("error") == "future_hour"
    scenarios.wait(1m)
    expect send(planner, "elm", "2027-03-01T09:00:00Z", [5]).int_at("added") == 1
  })
}

test "counts are posted and shown for up to 366 days at a time" {
  with_server(() => {
    planner = planner_with_site()
    start = "2024-01-01T00:00:00+01:00"
    expect send(planner, "elm", start, List<Int?>.filled(366 * 24, none) + [some(1)]).status()
      == 400
    expect send(planner, "elm", start, List<Int?>.filled(366 * 24 - 1, none) + [some(1)])
        .int_at("added")
      == 1
    expect planner.get("{bicycles}?from=2024-01-01&through=2024-12-31").int_at("days.size") == 1
    expect planner.get("{bicycles}?from=2024-01-01&through=2025-01-01").status() == 400
  })
}

// This runs many times, with crashes, power losses and disk faults, and the uploads in any order.
test "whatever fails, overlapping uploads are kept once they're accepted, and never added up" {
  with_server(() => {
    planner = planner_with_site()
    uploads: List<List<Int?>> = [[1, 2], [none, 2, 3], [none, none, 3, 4]]
    replies =
      simulate(() => tasks.map_index(3, i => send(planner, "elm", late_evening, uploads[i])))
    for i, reply in replies {
      retry = send(planner, "elm", late_evening, uploads[i])
      expect retry.int_at("replaced") == 0
      if reply.end is :status(200) { expect retry.int_at("unchanged") == 2 }
    }

    expect send(planner, "elm", late_evening, [1, 2, 3, 4]).int_at("unchanged") == 4
  })
}
