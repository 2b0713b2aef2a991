// These tests try all the routes at once. A route's own tests are beside it, in routes/.
import json
import server/access_test { Customer }
import server/request_search
import server/scenarios { anonymous }
import ./method/town { on }
import ./scenes {
  add_source, add_street, admin, log_in, mark, post_traffic, site_json, with_server,
}

// A planner, a site with a week's count and a mark, and the contractor who counted it.
fn set_up_team(name: Str) -> Customer {
  boss = admin()
  _ = boss.post(
    "/planners",
    json.object().put("name", name).put("password", "first {name} secret").finish(),
  )
  passwords =
    json.object().put("old_password", "first {name} secret").put("new_password", "{name} password")
  first_login = anonymous().post("/login", "name={name}&password=first+{name}+secret", :form)
  _ = scenarios.as_user(name).with_login(first_login).put("/me/password", passwords.finish())
  planner = log_in(name)
  _ = planner.put("/sites/{name}-avenue", site_json("permanent"))
  add_street(planner, "{name}-street", "short")
  source = add_source(planner, "{name}-counts", "{name}-street")
  post_traffic(source, "{name}-street", :commuter, 2, on(5, 4).through(on(5, 10)))
  _ = mark(planner, "festival", "2026-05-09")
  _ = planner.get("/sites/{name}-street/counts/bicycle?from=2026-05-04&through=2026-05-10")
  _ = planner.delete("/sites/{name}-street/counts/bicycle/2026-05-10")
  _ = planner.delete("/sites/{name}-street/counts/bicycle/2026-05-08?force=true")

  for report in ["days/{name}-street", "groups", "accuracy", "estimates", "factors/2026-05-04"] {
    expect planner.get("/years/2026/bicycle/{report}").status() == 200
  }

  Customer {
    people: [planner, source],
    staff: [boss],
    staff_only: ["POST DELETE /planners/*"],
    refused: [
      (source, "GET PUT DELETE /*"),
      (source, "POST /* except /sites/:site_id/counts/:mode /login"),
    ],
  }
}

// The city's planners share everything, so this tests what guests, sources and planners may call.
test "each route refuses those who may not use it" with scenarios {
  set_time_limit(5m)

  // One site's estimate needs a year of counts, which is too much to send to each of this test's
  // servers. routes/estimates.tests covers that route.
  access_test.run(with_server, set_up_team, [
    :shared("/*"),
    :untested("GET /years/:year/:mode/estimates/:site_id"),
  ])
}

// This sends generated requests, and fails if one breaks a rule in state.stet, panics or gets
// a 500.
test "no sequence of requests breaks a rule" (seed: request_search.Seed) with scenarios {
  set_time_limit(5m)
  request_search.run(with_server, seed, set_up_team)
}
