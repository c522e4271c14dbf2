test "a policy earns from its effective date until the day before it expires" {
  policy = Policy { premium: 100, effective: 10, expiry: 13 }
  expect [9, 10, 11, 12, 13].map(day => Int(earned_as_of(policy, day))) == [0, 34, 67, 100, 100]
}

test "the cancellation date is the first that doesn't earn" {
  (days_cancelled, earned, returned) = each((0, 100, 0), (1, 67, 33), (2, 34, 66), (3, 0, 100))
  policy = Policy { premium: 100, effective: 10, expiry: 13, days_cancelled }
  expect earned_as_of(policy, 20) == earned and policy.return_premium() == returned
}
