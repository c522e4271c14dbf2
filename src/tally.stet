// The running totals of any number of policies, kept without keeping the policies.
import ./periods { Periods }
import ./policy { Cents, Day, Policy }
import ./running

// A tally takes no more premium than this, so that all of its sums fit in an Int.
const max_written = 1 << 62

// `earned` is as of the day `opening`. `changes[n]` is how much more is earned on the day
// `opening + 1 + n` than on the day before, as in `running.add_changes`.
pub type Tally {
  opening: Day,
  pub readonly written: Cents = 0,
  earned: Cents = 0,
  changes: List<Int>,
} where changes.size >= 1

pub fn Tally.new(periods: Periods) -> Tally {
  Tally { opening: periods.dates[0], changes: List.filled(periods.days() + 1, 0) }
}

// Returns false, and changes nothing, if the tally has no room for the policy's premium.
pub inline fn Tally.add(edit self, policy: Policy) -> Bool {
  if policy.premium > max_written - @written { return false }
  @written += policy.premium
  @earned += running.earned_as_of(policy, @opening)

  split = policy.split()
  start = policy.effective - (@opening + 1)
  last = @changes.size - 1
  @changes[start.clamp(0, last)] += split.base + 1
  @changes[(start + split.spare).clamp(0, last)] -= 1
  @changes[(start + policy.term()).clamp(0, last)] -= split.base
  true
}

// What the policies have earned together as of each of the dates. Summing the changes gives each
// day's amount, and summing those amounts gives the running total.
pub fn Tally.totals(self, periods: Periods) -> List<Int> {
  require periods.dates[0] == @opening and periods.days() == @changes.size - 1

  var running_totals: List<Int> = [@earned], total: Int = @earned, daily_amount = 0
  for change in @changes[..@changes.size - 1] {
    daily_amount += change
    total += daily_amount
    running_totals.push(total)
  }

  periods.dates.map(date => running_totals[date - @opening])
}
