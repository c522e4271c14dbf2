// The naive method, which adds up each policy's amounts one day at a time.
import ./periods { Periods }
import ./policy { Cents, Day, Policy }

// What the policy has earned by the end of the day `as_of`.
pub fn earned_as_of(policy: Policy, as_of: Day) -> Cents {
  claim never panics

  // The daily amounts add up to the premium, and at no time to more.
  claim if as_of >= policy.expiry - 1 { result == policy.premium }
  claim result <= policy.premium

  spec split = policy.split()
  var earned = 0
  for day in policy.effective..min(as_of + 1, policy.expiry) {
    invariant earned
      == split.base * (day - policy.effective) + min(day - policy.effective, split.spare)

    earned += policy.amount_on(day)
  }

  earned
}

// What the policies have earned together as of each of the dates. Each policy is walked just once,
// and its total is noted as the walk passes each date.
pub fn totals(policies: [Policy], periods: Periods) -> List<i128> {
  var sums = List.filled(periods.dates.size, i128(0))
  for policy in policies {
    var earned = 0, next_day: Int = policy.effective
    for at, date in periods.dates {
      end = max(next_day, min(date + 1, policy.expiry))
      for day in next_day..end { earned += policy.amount_on(day) }
      next_day = end
      sums[at] += earned
    }
  }

  sums
}
