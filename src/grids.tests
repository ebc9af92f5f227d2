test "plain days keep in step with the first, and round days with the calendar" {
  expect days_between(3, 17, _ => 4) == [3, 7, 11, 15, 17]
  expect round_days_between(3, 17, _ => 4) == [3, 4, 8, 12, 16, 17]
  expect round_days_between(-7, 1, _ => 4) == [-7, -4, 0, 1]
}

test "a range of one day has just that day, and a backward range has none" {
  expect days_between(5, 5, _ => 4) == [5] and round_days_between(5, 5, _ => 4) == [5]
  expect days_between(5, 4, _ => 4).is_empty() and round_days_between(5, 4, _ => 4).is_empty()
}
