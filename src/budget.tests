test "the work grows with the period, up to the most" {
  expect work_for(1, 5, none) == 5000
  expect work_for(1, 32, none) == most_work / 16
  expect work_for(1, each(64, 1000, 1 << 56), none) == most_work
}

test "the best few get less work than the whole list, and never more" {
  expect work_for(1, 1000, 1) == 233_488
  expect work_for(100, 1000, 10) == 3_705_808
  expect work_for(1, 5, 1) == work_for(1, 5, none)
  expect work_for(1, 1 << 56, each(27_000, Int.max_value())) == most_work
}
