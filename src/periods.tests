fn periods(minutes: Minutes, sent: [SentCount?]) -> Periods {
  Periods { direction: "north", start: Moment.epoch(), minutes, counts: sent }
}

fn hours_of(minutes: Minutes, sent: List<SentCount?>) -> List<Hour> {
  periods(minutes, sent).by_hour().hours
}

test hours_of {
  15, [1, 2, 3, 4, 0, 0, 0, 0]             => [:counted(10), :counted(0)]
  15, [1, none, 3, 4, 5, 6, 7, 8]          => [:incomplete, :counted(26)]
  15, [none, none, none, none, 1, 1, 1, 1] => [:uncounted, :counted(4)]
  15, [1, 2, 3, 4, 5, 6, 7]                => [:counted(10), :incomplete]
  15, [1, 2, 3, 4, none]                   => [:counted(10), :uncounted]
  15, [0]                                  => [:incomplete]
  30, [4, 6, none, 0, 8]                   => [:counted(10), :incomplete, :incomplete]
  30, [50_000, 50_000]                     => [:counted(100_000)]
  60, [7, none, 0]                         => [:counted(7), :uncounted, :counted(0)]
}

test "an hour's numbers can't add up to over 100,000, even if some are missing" {
  expect hours_of(30, [50_000, 50_001]) fails error.Error { status: 400, .. }
  expect hours_of(15, [50_000, none, 50_001]) fails error.Error { status: 400, .. }
}

test "any number is read if it's 0 to 100,000, and otherwise told of no other limit" (count: i128) {
  body = `{"direction":"north","start":"2025-05-05T00:00:00Z","counts":[N]}`.replace("N", "{count}")
  _ = json.decode<Periods>(body) catch refusal {
    expect not 0 <= count <= 100_000
    limits = "{refusal}".words().filter_map(word => word.to_float())
    expect limits.all(limit => limit == 0.0 or limit == 100_000.0)
    return
  }

  expect 0 <= count <= 100_000
}
