// The fast method, which answers from running totals and never visits a policy's days.
import ./model
import ./periods { Periods }
import ./policy { Cents, Day, Policy }
import ./walk

// What the policy has earned by the end of the day `as_of`. Its daily amounts take only two values,
// so their running total has a closed form.
pub fn earned_as_of(policy: Policy, as_of: Day) -> Cents {
  claim same as walk.earned_as_of
  claim result == model.earned(policy, as_of)

  split = policy.split()
  days = (as_of + 1 - policy.effective).clamp(0, policy.days_in_force())

  // The formula is right after each day of the walk, and so after the last.
  prove every n in 0..days + 1 {
    walk.earned_as_of.after(n).earned == split.base * n + min(n, split.spare)
  }

  split.base * days + min(days, split.spare)
}

// What the policies have earned together as of each of the dates.
pub fn totals(policies: [Policy], periods: Periods) -> List<i128> {
  claim same as walk.totals
  claim result.size == periods.dates.size
  claim every at, date in periods.dates { result[at] == model.total_earned(policies, date) }

  dates = periods.dates[..]
  opening = dates[0]
  closing = dates[dates.size - 1]

  // Prefix sums take a step for each day of the range, which doesn't pay for a few policies.
  if i128(policies.size) * dates.size <= closing - opening + 1 {
    return dates.map(date => total_as_of(policies, date))
  }

  running = prefix_sums(policies, opening, closing)
  dates.map(date => running[date - opening])
}

fn total_as_of(policies: [Policy], as_of: Day) -> i128 {
  claim result == model.total_earned(policies, as_of)

  var total = i128(0)
  for policy in policies { total += earned_as_of(policy, as_of) }
  total
}

// What the policies have earned together as of each day from `opening` to `closing`. Summing the
// changes gives each day's amount, and summing those amounts gives the running total.
fn prefix_sums(policies: [Policy], opening: Day, closing: Day) -> List<i128> {
  require opening <= closing
  claim result.size == closing - opening + 1
  claim every n, total in result { total == model.total_earned(policies, opening + n) }

  days = closing - opening
  var changes = List.filled(days + 1, i128(0)), total = i128(0)
  for done, policy in policies {
    invariant changes.size == days + 1
    invariant total == model.total_earned(policies[..done], opening)
    invariant 0 <= total <= done * Int.max_value()
    invariant every n in 0..days + 1 { -done * max_change <= changes[n] <= done * max_change }
    invariant every n in 0..days { changes[n] == total_change(policies[..done], opening + 1, n) }

    total += earned_as_of(policy, opening)
    add_changes(edit changes, policy, opening + 1)
  }

  var running: List<i128> = [total], daily_amount = i128(0)
  for at, change in changes[..days] {
    invariant running.size == at + 1
    invariant total == model.total_earned(policies, opening + at)
    invariant daily_amount == if at == 0 { 0 } else { model.total_amount(policies, opening + at) }
    invariant every n, each in running { each == model.total_earned(policies, opening + n) }

    proof changes_add_up(policies, opening + 1, at)
    proof model.one_more_day(policies, opening + at + 1)
    proof model.earned_is_within_premium(policies, opening + at)
    proof model.earned_is_within_premium(policies, opening + at + 1)

    daily_amount += change
    total += daily_amount
    running.push(total)
  }

  running
}

// `changes[n]` is how much more is earned on the day `first_day + n` than on the day before.
// However long a policy is, its daily amount changes only three times. A change before the range is
// put on its first day, and one after the range in the last slot, which nothing reads.
inline fn add_changes(edit changes: [i128], policy: Policy, first_day: Int) {
  require changes.size >= 1
  claim changes.size == (old changes).size
  claim every n in 0..changes.size - 1 {
    changes[n] == (old changes)[n] + change_on(policy, first_day, n)
  }

  claim every n in 0..changes.size { -max_change <= changes[n] - (old changes)[n] <= max_change }

  split = policy.split()
  start = policy.effective - first_day
  days = policy.days_in_force()
  last = changes.size - 1
  changes[start.clamp(0, last)] += i128(split.base) + 1
  changes[(start + min(split.spare, days)).clamp(0, last)] -= 1
  changes[(start + days).clamp(0, last)] -= split.base
}

// No policy moves a slot by more, so no book that fits in memory can overflow one.
const max_change = i128(1) << 64

pub spec fn change_on(policy: Policy, first_day: Int, n: Int) -> Int {
  model.amount(policy, first_day + n)
    - if n == 0 { 0 } else { model.amount(policy, first_day + n - 1) }
}

pub spec fn total_change(policies: [Policy], first_day: Int, n: Int) -> Int {
  policies.sum(policy => change_on(policy, first_day, n))
}

pub proof fn changes_add_up(policies: [Policy], first_day: Int, n: Int) {
  claim total_change(policies, first_day, n)
    == model.total_amount(policies, first_day + n)
      - if n == 0 { 0 } else { model.total_amount(policies, first_day + n - 1) }
}
