// Estimates that show no errors, because the trials would say nothing true about them.
import server/scenarios
import ./scenes { with_server }
import ./steady_town { add_count, changed, estimate_of, leisure, monday, planner_of_town, steady }

with scenarios

test "a leisure path among commuters keeps its estimate, as a poor fit with no errors" {
  with_server(() => {
    planner = planner_of_town()
    add_count(planner, "lw", "2025-06-30", leisure("2025-06-30", "2025-07-06"))
    shown = estimate_of(planner, "lw")
    expect shown.int_at("daily_average") == 1584 and shown.int_at("days.size") == 7
    expect shown.text_at("group.pattern") == "commuter"
    expect shown.json_at("shape.weekend_share") == "0.75"
    expect shown.json_at("group.shape.weekend_share") == "0.5"
    expect shown.json_at("errors") == "null" and shown.json_at("poor_fit") == "true"
  })
}

test "one weekday with a sharp morning rush is a poor fit" {
  with_server(() => {
    planner = planner_of_town()
    add_count(planner, "rush", monday, changed(steady(1), 7, [30, 33]))
    shown = estimate_of(planner, "rush")
    expect shown.int_at("daily_average") == 294
    expect shown.json_at("errors") == "null" and shown.json_at("poor_fit") == "true"
  })
}

test "a street that's near its group keeps its errors, and a measured one is never a poor fit" {
  with_server(() => {
    planner = planner_of_town()
    add_count(planner, "same", monday, steady(7))
    add_count(planner, "near", monday, steady(5) + steady(2).map(count => 2 * count))
    add_count(planner, "no-weekend", monday, steady(1))
    for (id, average) in [("same", 252), ("near", 324), ("no-weekend", 252)] {
      shown = estimate_of(planner, id)
      expect shown.int_at("daily_average") == average and shown.json_at("poor_fit") == "false"
      expect shown.int_at("errors.trials") == 18
      expect shown.json_at("errors.tested_on") == `["a","b"]`
    }

    measured = estimate_of(planner, "a")
    expect measured.text_at("method") == "measured" and measured.json_at("poor_fit") == "false"
  })
}

test "a site that's alone in its group has no trials, until it gets company" {
  with_server(() => {
    planner = planner_of_town()
    year = leisure("2025-01-01", "2025-12-31")
    add_count(planner, "park", "2025-01-01", year, "permanent")
    add_count(planner, "lw", "2025-06-30", leisure("2025-06-30", "2025-07-06"))
    alone = estimate_of(planner, "lw")
    expect alone.int_at("daily_average") == 799 and alone.text_at("group.pattern") == "leisure"
    expect alone.json_at("poor_fit") == "false" and alone.json_at("errors") == "null"

    path = "/years/2025/bicycle/accuracy"
    for factors in ["monthly", "daily"] {
      report = planner.get("{path}?factors={factors}")
      expect report.json_at("by_site.2") == `{"site":"park","pattern":"leisure","errors":null}`
      expect report.int_at("overall.trials") == 102
      expect report.json_at("overall.mean_percent") == "0.0"
      expect report.json_at("overall.tested_on") == `["a","b"]`
      expect not report.json_at("by_month").contains("park")
    }

    add_count(planner, "shore", "2025-01-01", year, "permanent")
    paired = estimate_of(planner, "lw")
    expect paired.int_at("errors.trials") == 18 and paired.json_at("errors.bias_percent") == "-0.1"
    expect paired.json_at("errors.tested_on") == `["park","shore"]`
    expect planner.get(path).int_at("overall.trials") == 204
  })
}
