import server/scenarios { anonymous }
import /src/scenes { add_planner, admin, site_json, with_server }

with scenarios

test "only the administrator adds and removes planners, and a removed one is signed out" {
  with_server(() => {
    boss = admin()
    id = add_planner(boss, "ann")
    ann = scenes.log_in("ann")
    expect ann.put("/sites/elm", site_json("short")).status() == 201
    expect ann.get("/planners").int_at("planners.size") == 2
    expect ann.post("/planners", `{"name":"bo","password":"bo password"}`).status() == 403
    expect ann.delete("/planners/{id}").status() == 403

    expect boss.delete("/planners/{id}").status() == 204
    expect ann.get("/sites").status() == 401
    expect boss.get("/sites/elm").status() == 200
  })
}

test "a planner changes their password" {
  with_server(() => {
    change = `{"old_password":"admin password","new_password":"a better secret"}`
    expect admin().put("/me/password", change).status() == 200
    expect anonymous().post("/login", "name=admin&password=admin+password", :form).status() == 401
    expect anonymous().post("/login", "name=admin&password=a+better+secret", :form).status() == 200
  })
}
