// Removing a day that's part of a stuck run.
import tasks
import server/scenarios { Reply, TestClient }
import ./scenes { admin, mark, send, with_server }
import ./steady_town {
  add_count, changed, estimate_of, in_may, monday, planner_of_town, steady, stored,
}

fn delete(planner: TestClient, id: Str, day_and_query: Str) -> Reply {
  planner.delete("/sites/{id}/counts/bicycle/{day_and_query}")
}

fn is_refused_for(reply: Reply, day: Str) -> Bool {
  reply.status() == 409
    and reply.text_at("error") == "would_unstick"
    and reply.text_at("message").contains(day)
    and reply.text_at("message").contains("force=true")
}

// It's stuck at 150 for 20 hours, from Wednesday, May 7 at 19:00.
fn stuck_week() -> List<Int> { changed(steady(7), in_may(7, 19), [150; 20]) }

test "a stuck day that keeps the rest of its run out is only removed by force" with scenarios {
  with_server(() => {
    planner = planner_of_town()
    add_count(planner, "r", monday, stuck_week())
    before = stored(planner, "r").body
    for query in ["", "?force=false"] {
      expect is_refused_for(delete(planner, "r", "2025-05-08{query}"), "2025-05-07")
    }

    for value in ["=yes", "=1", "=0", "=on", "=True", "=", "", "=true&force=no", "=true&x=1"] {
      expect delete(planner, "r", "2025-05-08?force{value}").status() == 400
    }

    kept = estimate_of(planner, "r")
    expect kept.int_at("daily_average") == 252 and kept.int_at("days.size") == 5
    expect stored(planner, "r").body == before

    expect delete(planner, "r", "2025-05-08?force=true").status() == 204
    expect estimate_of(planner, "r").int_at("daily_average") == 368
    expect delete(planner, "r", "2025-05-08?force=true").status() == 404
  })
}

test "a run's days are removed without force if the short end goes first" with scenarios {
  with_server(() => {
    planner = admin()
    add_count(planner, "r", monday, stuck_week())
    for day in ["2025-05-07", "2025-05-08"] { expect delete(planner, "r", day).status() == 204 }
  })
}

test "a run of zeros is kept out too" with scenarios {
  with_server(() => {
    planner = admin()
    add_count(planner, "r", monday, changed(steady(7), in_may(7, 15), [0; 24]))
    expect is_refused_for(delete(planner, "r", "2025-05-08"), "2025-05-07")
  })
}

test "a run over New Year is kept out of both years" with scenarios {
  with_server(() => {
    planner = admin()
    add_count(planner, "r", "2025-12-31", changed(steady(2), 21, [150; 6]))
    expect is_refused_for(delete(planner, "r", "2025-12-31"), "2026-01-01")
    expect is_refused_for(delete(planner, "r", "2026-01-01"), "2025-12-31")
  })
}

test "the refusal names the first day that would get in, even across a gap" with scenarios {
  (first, middle, last) =
    each(("2025-03-01", "2025-06-01", "2025-09-01"), ("2025-12-27", "2026-01-02", "2026-01-06"))
  with_server(() => {
    planner = admin()
    add_count(planner, "r", first, changed(steady(1), 22, [150, 150]))
    _ = send(planner, "r", middle, [150, 150])
    _ = send(planner, "r", last, changed(steady(1), 0, [150, 150]))
    expect is_refused_for(delete(planner, "r", middle), first)
  })
}

test "a marked day can keep a run out, but isn't itself left out as stuck" with scenarios {
  (marked, status) = each(("2025-05-08", 409), ("2025-05-07", 204))
  with_server(() => {
    planner = admin()
    add_count(planner, "r", monday, stuck_week())
    _ = mark(planner, "closure", marked)
    expect delete(planner, "r", "2025-05-08").status() == status
  })
}

test "a removal needs no force if the stuck day is still left out for another reason"
    with scenarios {
  with_server(() => {
    planner = admin()
    add_count(planner, "r", monday, changed(stuck_week(), in_may(7, 0), [9999]))
    expect delete(planner, "r", "2025-05-08").status() == 204
    expect planner.get("/years/2025/bicycle/days/r").json_at("left_out")
      == `[{"date":"2025-05-07","reason":"spike"}]`
  })
}

test "of two removals at once that would let a day in together, one is refused" with scenarios {
  with_server(() => {
    planner = admin()
    add_count(planner, "r", monday, changed(steady(1), 22, [150, 150]))
    days = ["2025-05-06", "2025-05-07"]
    for day in days { _ = send(planner, "r", day, [150; 4]) }
    simulate(only: [], () => {
      statuses = tasks.map_index(2, at => delete(planner, "r", days[at]).status())
      expect statuses.sorted() == [204, 409]
    })
  })
}
