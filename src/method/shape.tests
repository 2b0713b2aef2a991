import ./town { on, sample }

test "a shape compares average days, and has only the shares that its days show" {
  week = sample("elm", :commuter, 1, on(5, 4).through(on(5, 10))).days  // from Monday
  expect Shape.of(week) == Shape { weekend_share: 1.0 / 3.0, morning_share: 0.75 }
  expect Shape.of(week[3..6]) == Shape.of(week)
  expect Shape.of(week[..5]) == Shape { weekend_share: none, morning_share: 0.75 }
  expect Shape.of(week[5..]) == Shape { weekend_share: none, morning_share: none }
}
