import ./town { on, sample }

test "a shape compares average days, and has only the shares that its days show" {
  week = sample("elm", :commuter, 1, on(5, 4).through(on(5, 10))).days  // from Monday
  expect Shape.of(week) == Shape { weekend_share: 1.0 / 3.0, morning_share: 0.75 }
  expect Shape.of(week[3..6]) == Shape.of(week)
  expect Shape.of(week[..5]) == Shape { weekend_share: none, morning_share: 0.75 }
  expect Shape.of(week[5..]) == Shape { weekend_share: none, morning_share: none }
}

fn distance_to(weekend_share: F64?, morning_share: F64?) -> F64? {
  (ours, theirs) =
    (Shape { weekend_share: 0.25, morning_share: 0.5 }, Shape { weekend_share, morning_share })
  expect ours.distance(theirs) == theirs.distance(ours)
  ours.distance(theirs)
}

test "a distance adds the squared gaps of the shares that both shapes have" {
  expect distance_to(0.25, 0.5) == 0.0
  expect distance_to(0.75, 0.5) == 0.25
  expect distance_to(0.25, 0.25) == 0.0625
  expect distance_to(0.75, 0.25) == 0.3125
  expect distance_to(0.75, none) == 0.25
  expect distance_to(none, 0.25) == 0.0625
  expect distance_to(none, none) is none
}

test "a site is for leisure only if its weekend share is the larger" {
  expect Shape { weekend_share: 0.3, morning_share: 0.2 }.pattern() == :leisure
  expect Shape { weekend_share: 0.7, morning_share: 0.8 }.pattern() == :commuter
  expect Shape { weekend_share: 0.4, morning_share: 0.4 }.pattern() == :commuter
  expect Shape { weekend_share: 0.51, morning_share: none }.pattern() == :leisure
  expect Shape { weekend_share: 0.5, morning_share: none }.pattern() == :commuter
}

test "a group's share is the mean of those that its members have" {
  shapes = [
    Shape { weekend_share: 0.25, morning_share: none },
    Shape { weekend_share: 0.75, morning_share: 0.125 },
  ]
  expect Shape.mean(shapes) == Shape { weekend_share: 0.5, morning_share: 0.125 }
  expect Shape.mean(shapes[..1]) == shapes[0]
}

fn is_far_from_even(weekend_share: F64?, morning_share: F64?) -> Bool {
  (even, other) =
    (Shape { weekend_share: 0.5, morning_share: 0.5 }, Shape { weekend_share, morning_share })
  expect even.is_far_from(other) == other.is_far_from(even)
  other.is_far_from(even)
}

test is_far_from_even {
  0.699, 0.301 => false
  0.701, 0.5   => true
  0.299, 0.5   => true
  0.5, 0.701   => true
  none, 0.299  => true
  1.0, none    => true
  none, 0.5    => false
  0.5, none    => false
}
