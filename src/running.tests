test "the running total is the walk's" (premium: Cents, effective: i8, extra_days: u8, as_of: i16) {
  policy = Policy { premium, effective, expiry: Int(effective) + 1 + extra_days }
  day = Int(as_of) % 400
  expect earned_as_of(policy, day) == walk.earned_as_of(policy, day)
}

test "the largest premium over the longest term" {
  policy = Policy { premium: Int.max_value(), effective: -719_528, expiry: 2_932_896 }
  expect earned_as_of(policy, -719_529) == 0
  expect earned_as_of(policy, 2_932_895) == Int.max_value()
  expect earned_as_of(policy, 0) == walk.earned_as_of(policy, 0)
}
