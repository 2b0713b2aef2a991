import ./screening { UsableDay }
import ./town { on, permanent }

fn day_of(site_id: Str, total: Volume) -> Sample {
  day = UsableDay { date: on(5, 6), total, morning: 0, midday: 0, posted_by: [] }
  Sample { site_id, mode: :bicycle, days: [day] }
}

// How May 6 is scaled if the lake and the park counted these totals, or had no usable day.
fn outcome(lake: Volume?, park: Volume?, borrower: Str?) -> Text {
  profiles = [permanent("lake", :leisure, 1), permanent("park", :leisure, 3)]
  group = groups.group(profiles, :bicycle)[0]
  var readings = Readings.new()
  readings.add(day_of("bridge", 5000))  // It isn't in the group.
  if lake is some(total) { readings.add(day_of("lake", total)) }
  if park is some(total) { readings.add(day_of("park", total)) }

  found = DateFactor.of(group, readings, on(5, 6), borrower)
  expect DateFactor.of(group, readings, on(5, 7), borrower).lenders.is_empty()
  lent = found.lenders.map(lender => "{lender.site}={lender.count}").join(" ")
  "{found.basis.name} {found.factor} [{lent}] [{found.absent.join(" ")}]"
}

// The lake's average is 132.021918 and the park's is three times that. A Wednesday in May has 140
// at the lake.
test outcome {
  70, 210, none    => "daily 1.886027 [lake=70 park=210] []"
  70, 0, none      => "daily 3.772055 [lake=70 park=0] []"
  70, none, none   => "daily 1.886027 [lake=70] [park]"
  70, 420, "lake"  => "daily 0.943014 [park=420] [lake]"
  10, 10, none     => "daily 19.803288 [lake=10 park=10] []"
  10, 9, none      => "monthly 0.943014 [lake=10 park=9] []"
  0, 0, none       => "monthly 0.943014 [lake=0 park=0] []"
  70, 19, "lake"   => "monthly 0.943014 [park=19] [lake]"
  none, none, none => "monthly 0.943014 [] [lake park]"
}

test "a full road that's all but empty, among many empty ones, still gives a factor" {
  days = town.whole_year()
    .map(date => UsableDay { date, total: 10_400_000, morning: 0, midday: 0, posted_by: [] })
  profiles =
    List.filled_by(200, n => town.profile_of(Sample { site_id: "{n}", mode: :bicycle, days }))
  var readings = Readings.new()
  for n in 0..200 {
    readings.add(day_of("{n}", if n == 0 { 20 } else { 0 }))
  }

  expect DateFactor.of(groups.group(profiles, :bicycle)[0], readings, on(5, 6), none).factor
    == 104_000_000
}
