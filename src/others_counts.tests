// Which stored counts a source may change.
import tasks
import server/scenarios { Reply, TestClient }
import ./scenes { add_source, add_street, add_two_way_street, admin, send, with_server }
import ./steady_town { estimate_of, monday, planner_of_town, steady, stored }

with scenarios

fn is_refused_for(reply: Reply, date: Str) -> Bool {
  reply.status() == 409
    and reply.text_at("error") == "not_your_counts"
    and reply.text_at("message").contains(date)
}

// The source is assigned to the short site s.
fn planner_and_source() -> (TestClient, TestClient) {
  planner = admin()
  add_street(planner, "s", "short")
  (planner, add_source(planner, "acme", "s"))
}

test "a source can't wipe out a permanent counter's week, even after sending the same counts" {
  with_server(() => {
    planner = planner_of_town()
    acme = add_source(planner, "acme", "a")
    expect send(acme, "a", monday, steady(7)).int_at("unchanged") == 168

    busy = steady(7, level: 500)
    expect is_refused_for(send(acme, "a", monday, busy), monday)
    expect estimate_of(planner, "a").int_at("daily_average") == 252
    expect send(planner, "a", monday, busy).int_at("replaced") == 168
  })
}

test "a source changes the days that it had a part in, and an upload that goes further isn't saved" {
  with_server(() => {
    (planner, acme) = planner_and_source()
    expect send(acme, "s", "2025-05-19", [5]).int_at("added") == 1
    for (client, count) in [(acme, 6), (planner, 7), (acme, 8)] {
      expect send(client, "s", "2025-05-19", [count]).int_at("replaced") == 1
    }

    _ = send(planner, "s", "2025-05-20T01:00:00Z", [5])
    before = stored(planner, "s").body
    expect is_refused_for(send(acme, "s", "2025-05-19T23:00:00Z", [9, 7, 6]), "2025-05-20")
    expect stored(planner, "s").body == before
    expect send(acme, "s", "2025-05-19T23:00:00Z", [9, 7, 5]).body
      == `{"added":2,"replaced":0,"unchanged":1}`
  })
}

test "a source can't change a 0 from a source with a similar name" {
  with_server(() => {
    (planner, acme) = planner_and_source()
    _ = send(add_source(planner, "acme-2", "s"), "s", monday, [0])
    expect is_refused_for(send(acme, "s", monday, [1]), monday)
  })
}

test "a part in a day covers its other direction, and not the other mode" {
  with_server(() => {
    planner = admin()
    add_two_way_street(planner, "s")
    acme = add_source(planner, "acme", "s")
    _ = send(planner, "s", monday, [5])
    expect send(acme, "s", monday, [3], direction: "south", mode: :vehicle).int_at("added") == 1
    expect is_refused_for(send(acme, "s", monday, [6]), monday)
    expect send(acme, "s", monday, [3], direction: "south").int_at("added") == 1
    expect send(acme, "s", monday, [6]).int_at("replaced") == 1
  })
}

test "an upload's other refusals come first, even for a later hour" {
  with_server(() => {
    (planner, acme) = planner_and_source()
    last_hour = "2027-03-01T08:00:00Z"  // It's just after 09:00 UTC.
    _ = send(planner, "s", last_hour, [5])
    expect send(acme, "s", last_hour, [6, 6]).text_at("error") == "future_hour"
    expect send(acme, "s", last_hour, [6, 100_001]).status() == 400
    _ = planner.put("/sources/acme", `{"sites":[]}`)
    expect send(acme, "s", last_hour, [6]).text_at("error") == "not_assigned"
  })
}

test "when two sources post a new day at once, one is refused and the other's counts are kept" {
  with_server(() => {
    (planner, acme) = planner_and_source()
    sources = [acme, add_source(planner, "zenith", "s")]
    simulate(only: [], () => {
      replies = tasks.map_index(2, at => send(sources[at], "s", monday, [at, at]))
      first = if replies[0].status() == 200 { 0 } else { 1 }
      expect replies[first].int_at("added") == 2 and is_refused_for(replies[1 - first], monday)
      expect send(planner, "s", monday, [first, first]).int_at("unchanged") == 2
    })
  })
}
