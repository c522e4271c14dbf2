// The fast method, which answers from running totals and never visits a policy's days.
import ./model
import ./periods { Periods }
import ./policy { Cents, Day, Policy }
import ./walk

// What the policy has earned by the end of the day `as_of`. Its daily amounts take only two values,
// so their running total has a closed form.
pub fn earned_as_of(policy: Policy, as_of: Day) -> Cents {
  claim same as walk.earned_as_of
  claim result == model.earned(policy, as_of)

  split = policy.split()
  days = (as_of + 1 - policy.effective).clamp(0, policy.days_in_force())

  // The formula is right after each day of the walk, and so after the last.
  prove every n in 0..days + 1 {
    walk.earned_as_of.after(n).earned == split.base * n + min(n, split.spare)
  }

  split.base * days + min(days, split.spare)
}

// What the policies have earned together as of each of the dates.
pub fn totals(policies: [Policy], periods: Periods) -> List<i128> {
  claim same as walk.totals
  claim result.size == periods.dates.size
  claim every at, date in periods.dates { result[at] == model.total_earned(policies, date) }

  // Prefix sums take a step for each day of the range, which doesn't pay for a few policies.
  if i128(policies.size) * periods.dates.size <= periods.range().days() + 1 {
    return periods.dates.map(date => total_as_of(policies, date))
  }

  prefix_sums(policies, periods)
}

fn total_as_of(policies: [Policy], as_of: Day) -> i128 {
  claim result == model.total_earned(policies, as_of)

  var total = i128(0)
  for policy in policies { total += earned_as_of(policy, as_of) }
  total
}

fn prefix_sums(policies: [Policy], periods: Periods) -> List<i128> {
  claim result.size == periods.dates.size
  claim every at, date in periods.dates { result[at] == model.total_earned(policies, date) }

  (opening, days) = (periods.range().opening, periods.range().days())
  var changes = List.filled(days + 1, i128(0)), total = i128(0)
  for done, policy in policies {
    invariant changes.size == days + 1
    invariant total == model.total_earned(policies[..done], opening)
    invariant 0 <= total <= done * Int.max_value()
    invariant every n in 0..days + 1 { -done * max_change <= changes[n] <= done * max_change }
    invariant every n in 0..days { changes[n] == total_change(policies[..done], opening + 1, n) }

    total += earned_as_of(policy, opening)
    add_changes(edit changes, policy, opening + 1)
  }

  sum_changes(total, :wide(changes), periods, proof_only(policies))
}

// A tally's changes are narrow, and copying them to widen them would slow down a long range.
pub type Changes = narrow([Int]) | wide([i128])

spec fn Changes.size(self) -> Int {
  match self {
    :narrow(changes) => changes.size
    :wide(changes) => changes.size
  }
}

inline fn Changes.at(self, n: Size) -> i128 {
  proved require n < @size()

  match self {
    :narrow(changes) => changes[n]
    :wide(changes) => changes[n]
  }
}

// What the policies have earned together as of each of the dates, given what they had by the first.
// Summing the changes gives each day's amount, and summing those amounts gives the running total.
pub inline fn sum_changes(
  earned: i128,
  changes: Changes,
  periods: Periods,
  policies: ProofOnly<List<Policy>>,
) -> List<i128> {
  proved require earned == model.total_earned(policies, periods.dates[0])
  proved require changes.size() == periods.range().days() + 1
  proved require every n in 0..changes.size() - 1 {
    changes.at(n) == total_change(policies, periods.dates[0] + 1, n)
  }

  claim result.size == periods.dates.size
  claim every at, date in periods.dates { result[at] == model.total_earned(policies, date) }

  opening = periods.dates[0]
  var sums = List.filled(periods.dates.size, earned), total = earned, daily_amount = i128(0)
  for at in 1..periods.dates.size {
    invariant is_summed(policies, opening, periods.dates[at - 1], total, daily_amount)
    invariant every i in 0..at { sums[i] == model.total_earned(policies, periods.dates[i]) }

    for day in periods.dates[at - 1]..periods.dates[at] {
      invariant is_summed(policies, opening, day, total, daily_amount)

      proof changes_add_up(policies, opening + 1, day - opening)
      proof model.one_more_day(policies, day + 1)
      proof model.earned_is_within_premium(policies, day)
      proof model.earned_is_within_premium(policies, day + 1)

      daily_amount += changes.at(day - opening)
      total += daily_amount
    }

    sums[at] = total
  }

  sums
}

// These are the two sums of the changes from after `opening` through `day`.
spec fn is_summed(policies: [Policy], opening: Int, day: Int, total: Int, amount: Int) -> Bool {
  total == model.total_earned(policies, day)
    and amount == if day == opening { 0 } else { model.total_amount(policies, day) }
}

// `changes[n]` is how much more is earned on the day `first_day + n` than on the day before.
// However long a policy is, its daily amount changes only three times. A change before the range is
// put on its first day, and one after the range in the last slot, which nothing reads.
inline fn add_changes(edit changes: [i128], policy: Policy, first_day: Int) {
  require changes.size >= 1
  claim changes.size == (old changes).size
  claim every n in 0..changes.size - 1 {
    changes[n] == (old changes)[n] + change_on(policy, first_day, n)
  }

  claim every n in 0..changes.size { -max_change <= changes[n] - (old changes)[n] <= max_change }

  split = policy.split()
  start = policy.effective - first_day
  days = policy.days_in_force()
  last = changes.size - 1
  changes[start.clamp(0, last)] += i128(split.base) + 1
  changes[(start + min(split.spare, days)).clamp(0, last)] -= 1
  changes[(start + days).clamp(0, last)] -= split.base
}

// No policy moves a slot by more, so no book that fits in memory can overflow one.
const max_change = i128(1) << 64

spec fn change_on(policy: Policy, first_day: Int, n: Int) -> Int {
  model.amount(policy, first_day + n)
    - if n == 0 { 0 } else { model.amount(policy, first_day + n - 1) }
}

pub spec fn total_change(policies: [Policy], first_day: Int, n: Int) -> Int {
  policies.sum(policy => change_on(policy, first_day, n))
}

proof fn changes_add_up(policies: [Policy], first_day: Int, n: Int) {
  claim total_change(policies, first_day, n)
    == model.total_amount(policies, first_day + n)
      - if n == 0 { 0 } else { model.total_amount(policies, first_day + n - 1) }
}
