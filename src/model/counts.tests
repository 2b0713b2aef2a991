import tzdata

fn slot(zone_name: Str, start: Str) -> Text {
  zone = tzdata.load(zone_name) else panic("that's a zone")
  found = slot_at(zone, time.parse(start) else panic("that's a time")) else return "none"
  "{found.date} hour {found.hour} of {found.day_length}"
}

test slot {
  "Europe/Oslo", "2026-05-03T22:00:00Z"              => "2026-05-04 hour 0 of 24"
  "Europe/Oslo", "2026-03-29T23:00:00+02:00"         => "2026-03-29 hour 22 of 23"
  "Europe/Oslo", "2026-10-25T02:00:00+02:00"         => "2026-10-25 hour 2 of 25"
  "Europe/Oslo", "2026-10-25T02:00:00+01:00"         => "2026-10-25 hour 3 of 25"
  "Europe/Oslo", "2026-05-04T08:15:00+02:00"         => "none"
  "Europe/Oslo", "2026-05-04T08:00:00.5+02:00"       => "none"
  "Asia/Kolkata", "2026-05-04T08:00:00+05:30"        => "2026-05-04 hour 8 of 24"
  "Asia/Kolkata", "2026-05-04T08:00:00Z"             => "none"
  "America/Santiago", "2026-09-06T01:00:00-03:00"    => "2026-09-06 hour 0 of 23"
  "Australia/Lord_Howe", "2026-10-04T00:00:00+10:30" => "none"
}

test "only those who changed a day are named as having posted it" {
  var day = CountedDay.blank(2, 24)
  expect day.record(1, 8, 0, "ann") == :added
  expect day.record(1, 8, 0, "bo") == :unchanged
  expect day.record(1, 8, 5, "cy") == :replaced
  expect day.posted_by == ["ann", "cy"]
  expect day.directions[1][8] == 5 and day.directions[0].all(hour => hour is none)
}
