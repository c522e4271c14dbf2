// Adds up the premium that moves all on one day, and not a day at a time.
import ./model
import ./periods { Periods }
import ./policy { Cents, Policy }

// A policy's full premium is new on its effective date, and its return premium is returned on its
// cancellation date.
pub type Kind = new | returned

// How much of the policies' premium has moved in this way by the end of `day`.
pub spec fn moved(policies: [Policy], kind: Kind, day: Int) -> Int {
  match kind {
    :new => model.total_started(policies, day)
    :returned => model.total_returned(policies, day)
  }
}

spec fn day_of(policy: Policy, kind: Kind) -> Int {
  if kind is :new { policy.effective } else { policy.end() }
}

spec fn amount_of(policy: Policy, kind: Kind) -> Int {
  if kind is :new { policy.premium } else { policy.return_premium() }
}

proof fn one_more_policy(policies: [Policy], policy: Policy, kind: Kind, day: Int) {
  claim moved(policies + [policy], kind, day)
    == moved(policies, kind, day)
      + if day_of(policy, kind) <= day { amount_of(policy, kind) } else { 0 }
}

pub proof fn moved_is_within_premium(policies: [Policy], kind: Kind, day: Int) {
  claim 0 <= moved(policies, kind, day) <= model.total_premium(policies)
}

// The first sum is what moved by the opening date, and each later one is what moved in a period.
// They take no memory until something has moved.
pub type Movements {
  pub readonly kind: ProofOnly<Kind>,
  pub readonly periods: ProofOnly<Periods>,
  pub readonly policies: ProofOnly<List<Policy>> = proof_only([]),
  sums: List<i128> = [],
}
  claim @sums.size == 0 or @sums.size == @periods.dates.size
  claim every at, date in @periods.dates {
    sum_at(@sums, at)
      == moved(@policies, @kind, date)
        - if at == 0 { 0 } else { moved(@policies, @kind, @periods.dates[at - 1]) }
  }
  // None of those is large enough to overflow.
  claim model.total_premium(@policies) <= 1 << 126
  claim every sum in @sums { 0 <= sum <= model.total_premium(@policies) }

spec fn sum_at(sums: [i128], at: Int) -> Int { sums.get(at) else 0 }

pub fn Movements.new(kind: Kind, periods: Periods) -> Movements {
  claim never panics
  claim result.are_of([], kind, periods)

  Movements { kind: proof_only(kind), periods: proof_only(periods) }
}

// These are the movements of just these policies.
pub spec fn Movements.are_of(self, policies: [Policy], kind: Kind, periods: Periods) -> Bool {
  @policies == policies and @kind == kind and @periods == periods
}

pub inline fn Movements.add(edit self, policy: Policy, kind: Kind, periods: Periods) {
  proved require @kind == kind, @periods == periods, model.total_premium(@policies) <= 1 << 125
  claim never panics
  claim @are_of(old @policies + [policy], kind, periods)

  match kind {
    :new => @post(policy.effective, policy.premium, periods, proof_only(policy))
    :returned => @post(policy.end(), policy.return_premium(), periods, proof_only(policy))
  }
}

// The same as `add`, for a policy whose day and amount have been worked out.
pub inline fn Movements.post(
  edit self,
  day: Int,
  amount: Cents,
  periods: Periods,
  policy: ProofOnly<Policy>,
) {
  proved require @periods == periods, model.total_premium(@policies) <= 1 << 125
  proved require day == day_of(policy, @kind), amount == amount_of(policy, @kind)
  claim never panics
  claim @are_of(old @policies + [policy], old @kind, periods)

  prove every date in periods.dates {
    moved(@policies + [policy], @kind, date)
      == moved(@policies, @kind, date) + if day <= date { amount } else { 0 }
  } by {
    one_more_policy(@policies, policy, @kind, date)
  }

  if amount > 0 { add_to_period(edit @sums, periods, day, amount) }
  @policies = proof_only(@policies + [policy])
}

fn add_to_period(edit sums: List<i128>, periods: Periods, day: Int, amount: Cents) {
  spec dates = periods.dates
  proved require sums.size == 0 or sums.size == dates.size, every sum in sums { sum <= 1 << 125 }
  claim never panics
  claim sums.size == 0 or sums.size == dates.size
  claim every at, date in dates {
    sum_at(sums, at)
      == sum_at(old sums, at)
        + if day <= date and (at == 0 or dates[at - 1] < day) { amount } else { 0 }
  }

  at = periods.dates.partition_point(date => date < day)
  if at == periods.dates.size { return }
  sums.grow_to(periods.dates.size, 0)
  sums[at] += amount
}

// What has moved as of each of the dates.
pub fn Movements.totals(self, periods: Periods) -> List<i128> {
  proved require @periods == periods
  claim never panics
  claim result.size == periods.dates.size
  claim every at, date in periods.dates { result[at] == moved(@policies, @kind, date) }

  var running = List.filled(periods.dates.size, i128(0)), total = i128(0)
  for at, sum in @sums {
    invariant total == if at == 0 { 0 } else { moved(@policies, @kind, periods.dates[at - 1]) }

    proof moved_is_within_premium(@policies, @kind, periods.dates[at])
    total += sum
    running[at] = total
  }

  // With no sums, nothing has moved, so the zeros are right.
  prove every at in 0..periods.dates.size {
    if @sums.size == 0 { moved(@policies, @kind, periods.dates[at]) == 0 }
  }

  running
}

// How much of the policies' premium has moved in this way as of each of the dates.
pub fn totals(policies: [Policy], kind: Kind, periods: Periods) -> List<i128> {
  claim never panics
  claim result.size == periods.dates.size
  claim every at, date in periods.dates { result[at] == moved(policies, kind, date) }

  var movements = Movements(kind, periods)
  for done, policy in policies {
    invariant movements.are_of(policies[..done], kind, periods)

    proof model.earned_is_within_premium(policies[..done], 0)
    movements.add(policy, kind, periods)
  }

  movements.totals(periods)
}
