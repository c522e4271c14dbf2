// The fast method, which answers from running totals and never visits a policy's days.
import ./policy { Cents, Day, Policy }
import ./walk

// What the policy has earned by the end of the day `as_of`. Its daily amounts take only two values,
// so their running total has a closed form.
pub fn earned_as_of(policy: Policy, as_of: Day) -> Cents {
  claim same as walk.earned_as_of

  split = policy.split()
  days = (as_of + 1 - policy.effective).clamp(0, policy.term())

  // The formula is right after each day of the walk, and so after the last.
  prove every n in 0..days + 1 {
    walk.earned_as_of.after(n).earned == split.base * n + min(n, split.spare)
  }

  split.base * days + min(days, split.spare)
}
