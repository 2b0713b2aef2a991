// Options in the address that a route doesn't take.
import server/scenarios { anonymous }
import /src/scenes {
  add_planner, add_source, add_street, add_two_way_street, admin, mark, send, site_json,
  upload_json, with_server,
}
import /src/steady_town { monday, steady, stored }

with scenarios

const festival = `{"reason":"festival","from":"2025-05-09","through":"2025-05-09"}`

test "an option that belongs in the body, or doesn't exist, changes no count or mark" {
  with_server(() => {
    planner = admin()
    add_two_way_street(planner, "u", "UTC")
    counts = "/sites/u/counts/bicycle"
    for direction in ["north", "south"] {
      expect send(planner, "u", monday, steady(7), direction: direction).int_at("added") == 168
    }

    before = stored(planner, "u").body
    quarters = upload_json(monday, steady(4 * 7))
    expect planner.post("{counts}?minutes=15", quarters).status() == 400
    expect add_source(planner, "acme", "u").post("{counts}?minutes=15", quarters).status() == 400
    expect planner.delete("{counts}/{monday}?direction=south").status() == 400
    expect planner.post("/marks?site=u", festival).status() == 400
    expect planner.get("/marks?site=u").status() == 400
    expect stored(planner, "u").body == before and planner.get("/marks").int_at("marks.size") == 0

    for list in ["sites", "sources", "marks"] {
      expect planner.get("/{list}?limit=1&cursor=").status() == 200
    }

    expect anonymous().get("/healthz?x=1").status() == 200
  })
}

// The next test has the reports, which are the routes under /years.
test "each route refuses the other routes' query names, and then works without them" {
  with_server(() => {
    var planner = admin()
    add_street(planner, "u", "short")
    ann = add_planner(planner, "ann")
    mark_id = mark(planner, "festival", "2025-05-09")
    (counts, paging) = ("/sites/u/counts/bicycle", "limit cursor")
    passwords = `{"old_password":"admin password","new_password":"a better secret"}`

    // Each has a method, a path, a body and the names that it takes.
    requests: List<(Text, Text, Text, Text)> = [
      ("POST", "/login", `{"name":"ann","password":"ann password"}`, ""),
      ("GET", "/planners", "", ""),
      ("POST", "/planners", `{"name":"bo","password":"bo password"}`, ""),
      ("DELETE", "/planners/{ann}", "", ""),
      ("GET", "/sites", "", paging),
      ("GET", "/sites/u", "", ""),
      ("PUT", "/sites/v", site_json("short"), ""),
      ("GET", "/sources", "", paging),
      ("PUT", "/sources/acme", `{"sites":[]}`, ""),
      ("POST", "/sources/acme/key", `{}`, ""),
      ("DELETE", "/sources/acme/key", "", ""),
      ("POST", counts, upload_json(monday, [5]), ""),
      ("GET", "{counts}?from={monday}&through={monday}", "", "from through"),
      ("DELETE", "{counts}/{monday}", "", "force"),
      ("GET", "/marks", "", paging),
      ("POST", "/marks", festival, ""),
      ("DELETE", "/marks/{mark_id}", "", ""),
      ("PUT", "/me/password", passwords, ""),
      ("POST", "/logout", "", ""),
    ]

    for (method, path, body, takes) in requests {
      joiner = if path.contains("?") { "&" } else { "?" }
      for option in ["x", "limit=1", "cursor=", "from=2025-05-05", "factors=daily", "force=true"] {
        if takes.words().has(option.cut('=').0) { continue }
        expect planner.call(method, "{path}{joiner}{option}", body).status() == 400
      }

      reply = planner.call(method, path, body)
      expect reply.status() < 300
      if path == "/me/password" { planner = scenarios.as_user("admin").with_login(reply) }
    }
  })
}

test "a report refuses a query name that it doesn't take" {
  with_server(() => {
    planner = admin()
    add_street(planner, "elm", "short")
    for report in [
      "days/elm", "groups", "accuracy", "estimates", "estimates/elm", "factors/2026-05-06",
    ] {
      path = "/years/2026/bicycle/{report}"
      expect planner.get("{path}?").status() == planner.get(path).status()
      for query in ["factor=daily", "factoryear=2025", "daily", "factor_year=2025&Limit=1"] {
        expect planner.get("{path}?{query}").status() == 400
        expect anonymous().get("{path}?{query}").status() == 401
      }
    }

    for other_routes_option in [
      "days/elm?factor_year=2025",
      "groups?factor_year=2025",
      "groups?factors=daily",
      "accuracy?factor_year=2025",
      "accuracy?factors=daily&factor_year=2025",
      "estimates/elm?limit=1",
      "factors/2026-05-06?factors=daily",
    ] {
      expect planner.get("/years/2026/bicycle/{other_routes_option}").status() == 400
    }

    list = "/years/2026/bicycle/estimates"
    expect planner.get("{list}?limit=1&cursor=&factor%5Fyear=2025").status() == 200
    expect planner.get("/sites?unknown=1").status() == 400
  })
}
