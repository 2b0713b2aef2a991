import ./town { is_near, on, profile_of, sample, true_average, whole_year }

test "a whole year's average is the plain mean of its days" {
  pattern = each(shape.Pattern.all)
  expect is_near(town.permanent("elm", pattern, 3).daily_average, true_average(pattern, 3))
}

test "losing most of the summer doesn't lower the average" {
  dates = whole_year().filter(date => date.day <= 7 or not 4 <= date.month <= 9)
  expect is_near(
    profile_of(sample("elm", :leisure, 3, dates)).daily_average,
    true_average(:leisure, 3),
  )
}

test "a counter that never saw traffic on some kind of day has no profile" {
  dates = whole_year().filter(date => date.month != 2 or date.weekday() != 7)
  var counted = sample("elm", :commuter, 3, dates)
  expect Profile.of(counted, 2026) is none and counted.months_with_gaps() == [2]

  counted.days.append(sample("elm", :commuter, 0, [on(2, 1)]).days)
  expect Profile.of(counted, 2026) is none and counted.months_with_gaps() == [2]
}

test "a leap year has 366 days" {
  dates = Date { year: 2024, month: 1, day: 1 }.through(Date { year: 2024, month: 12, day: 31 })
  counted = sample("elm", :leisure, 3, dates)
  plain_mean = F64(counted.days.sum(day => day.total)) / 366.0
  expect Profile.of(counted, 2024) is some(profile) and is_near(profile.daily_average, plain_mean)
}
