import ./fixtures { Nearby, periods_of }
import ./periods { Step }

test "the running total is the walk's" (premium: Cents, effective: i8, extra_days: u8, as_of: i16) {
  policy = Policy { premium, effective, expiry: Int(effective) + 1 + extra_days }
  day = Int(as_of) % 400
  expect earned_as_of(policy, day) == walk.earned_as_of(policy, day)
}

test "the largest premium over the longest term" {
  policy = Policy { premium: Int.max_value(), effective: -719_528, expiry: 2_932_896 }
  expect earned_as_of(policy, -719_529) == 0
  expect earned_as_of(policy, 2_932_895) == Int.max_value()
  expect earned_as_of(policy, 0) == walk.earned_as_of(policy, 0)
}

test "a portfolio's totals are the sums of its policies' walks" (
  nearby: List<(Nearby, Cents)>,
  from: i8,
  extra_days: u8,
  step: Step,
) {
  policies = nearby.map(((near, premium)) => near.policy(premium))
  periods = periods_of(from, Int(from) + extra_days, step)
  expected =
    periods.dates.map(date => policies.sum(policy => i128(walk.earned_as_of(policy, date))))

  expect walk.totals(policies, periods) == expected
  expect totals(policies, periods) == expected
}

test "every way that a short policy can lie across a short range" {
  days_cancelled = each(0..7)
  periods = periods_of(0, 3, :day)
  for effective in -6..6 {
    for term in max(days_cancelled, 1)..7 {
      for premium in 0..14 {
        policies =
          List.filled(2, Policy { premium, effective, expiry: effective + term, days_cancelled })
        expect totals(policies, periods) == walk.totals(policies, periods)
      }
    }
  }
}

test "totals can be larger than any one premium" {
  policies = List.filled(3, Policy { premium: Int.max_value(), effective: 0, expiry: 1 })
  expect totals(policies, periods_of(0, 0, :day)) == [0, i128(Int.max_value()) * 3]
}
