import ./profile { kind_of }
import ./town { is_near, on, permanent, true_average }

fn names(groups: [Group]) -> List<Text> {
  groups.map(
    found => "{found.pattern.name}: {found.members.map(member => member.sample.site_id).join(" ")}"
  )
}

test "sites are grouped by pattern within their mode, whatever their size" {
  profiles = [
    permanent("bridge", :commuter, 100),
    permanent("lake", :leisure, 100),
    permanent("lane", :commuter, 1),
    permanent("ring-road", :commuter, 100, :vehicle),
  ]
  expect names(group(profiles, :bicycle)) == ["commuter: bridge lane", "leisure: lake"]
  expect names(group(profiles, :vehicle)) == ["commuter: ring-road"]
  expect group([], :bicycle).is_empty()
}

test "a factor turns its kind of day into the year's average" {
  [leisure] = group([permanent("lake", :leisure, 9)], :bicycle) else panic("there's one group")
  (july_sunday, january_monday) = (kind_of(on(7, 5)), kind_of(on(1, 5)))
  expect is_near(F64(leisure.factors[july_sunday]) * 28.0 * 15.0, true_average(:leisure, 1))
  expect is_near(F64(leisure.factors[january_monday]) * 28.0, true_average(:leisure, 1))
}
