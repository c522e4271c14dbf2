test "a policy earns from its effective date until the day before it expires" {
  policy = Policy { premium: 100, effective: 10, expiry: 13 }
  expect [9, 10, 11, 12, 13].map(day => Int(earned_as_of(policy, day))) == [0, 34, 67, 100, 100]
}
