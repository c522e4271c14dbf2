// Adds up the premium that moves all on one day, and not a day at a time.
import ./model
import ./periods { Periods }
import ./policy { Cents, Policy }

// A policy's full premium is new on its effective date, and its return premium is returned on its
// cancellation date.
pub type Kind = new | returned

// How much of the policies' premium has moved in this way by the end of `day`.
pub spec fn moved(policies: [Policy], kind: Kind, day: Int) -> Int {
  match kind {
    :new => model.total_started(policies, day)
    :returned => model.total_returned(policies, day)
  }
}

// The first sum is what moved by the opening date, and each later one is what moved in a period.
// They take no memory until something has moved.
pub type Movements { sums: List<i128> = [] }

pub fn Movements.new() -> Movements { Movements {} }

pub spec fn Movements.sum(self, at: Int) -> Int { @sums.get(at) else 0 }

// These are the movements of just these policies.
pub spec fn Movements.are_of(self, policies: [Policy], kind: Kind, periods: Periods) -> Bool {
  every at, date in periods.dates {
    @sum(at)
      == moved(policies, kind, date)
        - if at == 0 { 0 } else { moved(policies, kind, periods.dates[at - 1]) }
  }
}

pub inline fn Movements.add(edit self, periods: Periods, day: Int, amount: Cents) {
  if amount == 0 { return }
  at = periods.dates.partition_point(date => date < day)
  if at == periods.dates.size { return }
  @sums.grow_to(periods.dates.size, 0)
  @sums[at] += amount
}

pub inline fn Movements.add_policy(edit self, policy: Policy, kind: Kind, periods: Periods) {
  match kind {
    :new => @add(periods, policy.effective, policy.premium)
    :returned => @add(periods, policy.end(), policy.return_premium())
  }
}

// What has moved as of each of the dates.
pub fn Movements.totals(take self, periods: Periods) -> List<i128> {
  var sums = take @sums
  sums.grow_to(periods.dates.size, 0)
  for at in 1..periods.dates.size { sums[at] += sums[at - 1] }
  sums
}

// How much of the policies' premium has moved in this way as of each of the dates.
pub fn totals(policies: [Policy], kind: Kind, periods: Periods) -> List<i128> {
  claim never panics
  claim result.size == periods.dates.size
  claim every at, date in periods.dates { result[at] == moved(policies, kind, date) }

  var movements = Movements()
  for policy in policies { movements.add_policy(policy, kind, periods) }
  movements.totals(periods)
}
