// The naive method, which adds up each policy's amounts one day at a time.
import ./policy { Cents, Day, Policy }

// What the policy has earned by the end of the day `as_of`.
pub fn earned_as_of(policy: Policy, as_of: Day) -> Cents {
  claim never panics

  // The daily amounts add up to the premium, and at no time to more.
  claim if as_of >= policy.expiry - 1 { result == policy.premium }
  claim result <= policy.premium

  spec split = policy.split()
  var earned = 0
  for day in policy.effective..min(as_of + 1, policy.expiry) {
    invariant earned
      == split.base * (day - policy.effective) + min(day - policy.effective, split.spare)

    earned += policy.amount_on(day)
  }

  earned
}
