// The naive method, which adds up each policy's amounts one day at a time.
import ./model
import ./periods { Periods }
import ./policy { Cents, Day, Policy }

// What the policy has earned by the end of the day `as_of`.
pub fn earned_as_of(policy: Policy, as_of: Day) -> Cents {
  claim never panics
  claim result == model.earned(policy, as_of)

  // The daily amounts and the return premium add up to the premium, and at no time to more.
  claim if as_of >= policy.end() - 1 { result + policy.return_premium() == policy.premium }
  claim result + policy.return_premium() <= policy.premium
  claim if as_of >= policy.expiry - 1 and policy.days_cancelled == 0 { result == policy.premium }

  spec split = policy.split()
  var earned = 0
  for day in policy.effective..min(as_of + 1, policy.end()) {
    invariant earned
      == split.base * (day - policy.effective) + min(day - policy.effective, split.spare)

    earned += policy.amount_on(day)
  }

  earned
}

// What the policies have earned together as of each of the dates. Each policy is walked just once,
// and its total is noted as the walk passes each date.
pub fn totals(policies: [Policy], periods: Periods) -> List<i128> {
  claim never panics
  claim terminates
  claim result.size == periods.dates.size
  claim every at, date in periods.dates { result[at] == model.total_earned(policies, date) }

  var sums = List.filled(periods.dates.size, i128(0))
  for done, policy in policies {
    // Each sum is right for the policies that have been walked so far.
    invariant every i, date in periods.dates {
      sums[i] == model.total_earned(policies[..done], date)
    }

    var earned = 0, next_day: Int = policy.effective
    for at, date in periods.dates {
      invariant earned == model.earned(policy, next_day - 1)
      invariant next_day
        == if at == 0 {
          policy.effective
        } else {
          max(policy.effective, min(periods.dates[at - 1] + 1, policy.end()))
        }

      invariant every i, each in periods.dates {
        sums[i]
          == model.total_earned(policies[..done], each)
            + if i < at { model.earned(policy, each) } else { 0 }
      }

      end = max(next_day, min(date + 1, policy.end()))
      for day in next_day..end {
        invariant earned == model.earned(policy, day - 1)

        earned += policy.amount_on(day)
      }

      next_day = end
      proof model.earned_is_within_premium(policies[..done], date)
      sums[at] += earned
    }
  }

  sums
}
