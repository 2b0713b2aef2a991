import server/scenarios
import /src/scenes { add_two_way_street, admin, with_server }

with scenarios

const closure = `{"reason":"closure","from":"2026-05-04","through":"2026-05-06","site":"elm"}`

test "a mark is listed until it's removed" {
  with_server(() => {
    planner = admin()
    add_two_way_street(planner, "elm")
    id = planner.post("/marks", closure).text_at("id")
    expect planner.get("/marks").text_at("marks.0.through") == "2026-05-06"
    expect planner.delete("/marks/{id}").status() == 204
    expect planner.delete("/marks/{id}").status() == 404
    expect planner.get("/marks").int_at("marks.size") == 0
  })
}

test "a mark that could cover nothing is refused" {
  with_server(() => {
    planner = admin()
    expect planner.post("/marks", closure).text_at("error") == "unknown_site"
    add_two_way_street(planner, "elm")
    expect planner.post("/marks", closure.replace("05-06", "05-03")).status() == 400
    expect planner.post("/marks", closure.replace("closure", "rain")).status() == 400
  })
}

test "removing one of two marks for the same days leaves the other" {
  with_server(() => {
    planner = admin()
    add_two_way_street(planner, "elm")
    ids = List.filled_by(2, _ => planner.post("/marks", closure).text_at("id"))
    expect planner.delete("/marks/{ids[0]}").status() == 204
    left = planner.get("/marks")
    expect left.int_at("marks.size") == 1 and left.text_at("marks.0.id") == ids[1]
  })
}
