// The running totals of any number of policies, kept without keeping the policies.
import cpu/simd512
import ./batch { Batch, capacity }
import ./form { Form }
import ./model
import ./movements { Kind, Movements }
import ./periods { Periods, Range }
import ./policy { Cents, Policy }
import ./running

// A tally takes no more premium than this, so that all of its sums fit in an Int.
const max_tallied_premium = 1 << 62

// `earned` is as of the range's opening day. `changes[n]` is how much more is earned on the range's
// day number n than on the day before, as in `running.add_changes`. New premium is only added up
// for a roll-forward, since nothing else needs it.
pub type Tally {
  pub readonly periods: Frozen<Periods>,
  pub readonly range: Range,
  pub readonly form: Form,
  pub readonly policies: ProofOnly<List<Policy>> = proof_only([]),
  pub readonly premium: Cents = 0,
  earned: Cents = 0,
  changes: List<Int>,
  returns: Movements,
  new_premium: Movements,
}
  claim @range == @periods.range()
  // A tally has the sums of exactly the policies that it has taken.
  claim @premium == model.total_premium(@policies)
  claim @earned == model.total_earned(@policies, @range.opening)
  claim @changes.size == @range.days() + 1
  claim every n in 0..@changes.size - 1 {
    @changes[n] == running.total_change(@policies, @range.opening + 1, n)
  }
  claim @returns.are_of(@policies, :returned, @periods)
  claim if @form is :roll_forward { @new_premium.are_of(@policies, :new, @periods) }
  // None of those is large enough to overflow.
  claim @earned <= @premium <= max_tallied_premium
  claim every change in @changes { -@premium <= change <= @premium }

pub fn Tally.new(take periods: Frozen<Periods>, form: Form) -> Tally {
  claim never panics
  claim result.range == periods.range() and result.policies == []

  range = periods.range()
  (returns, new_premium) = (Movements(:returned, periods), Movements(:new, periods))
  Tally { periods, range, form, changes: List.filled(range.days() + 1, 0), returns, new_premium }
}

// Returns false, and changes nothing, if the tally has no room for the policy's premium.
pub inline fn Tally.add(edit self, policy: Policy) -> Bool {
  claim never panics
  claim result == (old @premium + policy.premium <= max_tallied_premium)
  claim @range == old @range
  claim @policies == if result { old @policies + [policy] } else { old @policies }

  if policy.premium > max_tallied_premium - @premium { return false }
  @premium += policy.premium
  @earned += running.earned_as_of(policy, @range.opening)

  // This repeats `running.add_changes` in 64 bits, which halves a tally's size and its work.
  split = policy.split()
  start = policy.effective - (@range.opening + 1)
  days = policy.days_in_force()
  last = @changes.size - 1
  proof split_is_within_premium(policy)
  @changes[start.clamp(0, last)] += split.base + 1
  @changes[(start + min(split.spare, days)).clamp(0, last)] -= 1
  @changes[(start + days).clamp(0, last)] -= split.base
  @returns.add(policy, :returned, @periods)
  if @form is :roll_forward { @new_premium.add(policy, :new, @periods) }
  @policies = proof_only(@policies + [policy])
  true
}

proof fn split_is_within_premium(policy: Policy) {
  claim policy.split().base + min(policy.split().spare, 1) <= policy.premium
}

// What each policy of a batch adds to a tally. Its daily amount rises to `base + 1` at the slot
// `starts`, drops by a cent at `drops`, and falls to nothing at `ends`. It's new on the day
// `start_days`, and returns `returns` on `end_days`.
pub type Postings {
  pub readonly range: Range,
  pub readonly policies: ProofOnly<List<Policy>> = proof_only([]),
  premiums: [u32; capacity] = [0; capacity],
  earned: [u32; capacity] = [0; capacity],
  bases: [u32; capacity] = [0; capacity],
  starts: [u32; capacity] = [0; capacity],
  drops: [u32; capacity] = [0; capacity],
  ends: [u32; capacity] = [0; capacity],
  returns: [u32; capacity] = [0; capacity],
  start_days: [i32; capacity] = [0; capacity],
  end_days: [i32; capacity] = [0; capacity],
}
  claim @policies.size <= capacity
  claim every row, policy in @policies { @has(row, policy) }

pub fn Postings.new(range: Range) -> Postings { Postings { range } }

// The row's posting is that of this policy.
spec fn Postings.has(self, row: Int, policy: Policy) -> Bool {
  (opening, days) = (@range.opening, @range.days())
  start = policy.effective - (opening + 1)
  0 <= row < capacity
    and @premiums[row] == policy.premium
    and @earned[row] == model.earned(policy, opening)
    and @bases[row] == policy.split().base
    and @starts[row] == max(min(start, days), 0)
    and @drops[row] == max(min(start + min(policy.split().spare, policy.days_in_force()), days), 0)
    and @ends[row] == max(min(start + policy.days_in_force(), days), 0)
    and @returns[row] == policy.return_premium()
    and @start_days[row] == policy.effective
    and @end_days[row] == policy.end()
}

const max_posted_premium = (1 << 31) - 1

// Works out a whole batch side by side, by repeating `Tally.add`'s arithmetic in 32 bits so that it
// runs on vectors. Returns false if a premium is too large for that.
pub simd fn Postings.prepare(edit self, batch: Batch) -> Bool {
  claim never panics
  claim result == batch.premiums[..batch.size].all(premium => premium <= max_posted_premium)
  claim @range == old @range
  claim if result { @policies == batch.policies() }

  simd512.enable()

  first_day = i32(@range.opening) + 1
  last = i32(@range.closing) + 1 - first_day
  var largest = 0
  for premium in batch.premiums[..batch.size] { largest = max(largest, premium) }
  if largest > max_posted_premium { return false }

  for row in 0..batch.size {
    // The mask changes nothing, but spares the vectors a guard.
    premium = i32(batch.premiums[row] & max_posted_premium)
    term = batch.terms[row]
    base = premium / term
    spare = premium - base * term
    start = batch.effective[row] - first_day
    in_force = batch.in_force(row)
    days = max(min(-start, in_force), 0)
    @premiums[row] = u32(premium)
    @earned[row] = u32(base * days + min(days, spare))
    @bases[row] = u32(base)
    @starts[row] = u32(max(min(start, last), 0))
    @drops[row] = u32(max(min(start + min(spare, in_force), last), 0))
    @ends[row] = u32(max(min(start + in_force, last), 0))
    @returns[row] = u32(premium - (base * in_force + min(in_force, spare)))
    @start_days[row] = batch.effective[row]
    @end_days[row] = batch.effective[row] + in_force
  }

  @policies = proof_only(batch.policies())
  true
}

// The same as `add`, for a policy that has been prepared.
pub inline fn Tally.post(edit self, postings: Postings, row: Size) -> Bool {
  proved require postings.range == @range, row < postings.policies.size
  spec policy = postings.policies[row]
  claim never panics
  claim result == (old @premium + policy.premium <= max_tallied_premium)
  claim @range == old @range
  claim @policies == if result { old @policies + [policy] } else { old @policies }

  if postings.premiums[row] > max_tallied_premium - @premium { return false }
  @premium += postings.premiums[row]
  @earned += postings.earned[row]

  edit changes = @changes[..]
  base = Int(postings.bases[row])
  changes[postings.starts[row]] += base + 1
  changes[postings.drops[row]] -= 1
  changes[postings.ends[row]] -= base
  @returns.post(postings.end_days[row], postings.returns[row], @periods, proof_only(policy))
  if @form is :roll_forward {
    @new_premium.post(
      postings.start_days[row],
      postings.premiums[row],
      @periods,
      proof_only(policy),
    )
  }

  @policies = proof_only(@policies + [policy])
  true
}

// What the policies have earned together as of each of the dates.
pub fn Tally.totals(self) -> List<i128> {
  claim never panics
  claim result.size == @periods.dates.size
  claim every at, date in @periods.dates { result[at] == model.total_earned(@policies, date) }

  running.sum_changes(@earned, :narrow(@changes), @periods, @policies)
}

// How much of the policies' premium has moved in this way as of each of the dates.
pub fn Tally.moved(self, kind: Kind) -> List<i128> {
  require kind is :returned or @form is :roll_forward
  claim never panics
  claim result.size == @periods.dates.size
  claim every at, date in @periods.dates { result[at] == movements.moved(@policies, kind, date) }

  match kind {
    :new => @new_premium.totals(@periods)
    :returned => @returns.totals(@periods)
  }
}
