// The running totals of any number of policies, kept without keeping the policies.
import cpu/simd512
import ./batch { Batch, capacity }
import ./model
import ./periods { Periods }
import ./policy { Cents, Day, Policy }
import ./running

// A tally takes no more premium than this, so that all of its sums fit in an Int.
const max_written = 1 << 62

// `earned` is as of the day `opening`. `changes[n]` is how much more is earned on the day
// `opening + 1 + n` than on the day before, as in `running.add_changes`.
pub type Tally {
  opening: Day,
  pub readonly written: Cents = 0,
  earned: Cents = 0,
  changes: List<Int>,
} where changes.size >= 1

// The tally has the range of these periods.
pub spec fn Tally.covers(self, periods: Periods) -> Bool {
  @opening == periods.dates[0] and @changes.size == periods.days() + 1
}

// The tally is that of exactly these policies.
pub spec fn Tally.is_of(self, policies: [Policy]) -> Bool {
  @written == model.total_written(policies)
    and @earned == model.total_earned(policies, @opening)
    and (every n in 0..@changes.size - 1 {
      @changes[n] == running.total_change(policies, @opening + 1, n)
    })
}

// The tally is `before` with one more policy. `adding_keeps_track` says what that's good for.
pub spec fn Tally.adds(self, before: Tally, policy: Policy) -> Bool {
  @opening == before.opening
    and @changes.size == before.changes.size
    and @written == before.written + policy.premium
    and @earned == before.earned + model.earned(policy, @opening)
    and (every n in 0..@changes.size - 1 {
      @changes[n] == before.changes[n] + running.change_on(policy, @opening + 1, n)
    })
}

pub proof fn adding_keeps_track(before: Tally, after: Tally, policies: [Policy], policy: Policy) {
  require before.is_of(policies), after.adds(before, policy)
  claim after.is_of(policies + [policy])
}

pub fn Tally.new(periods: Periods) -> Tally {
  claim result.covers(periods) and result.is_of([])

  Tally { opening: periods.dates[0], changes: List.filled(periods.days() + 1, 0) }
}

// Returns false, and changes nothing, if the tally has no room for the policy's premium.
pub inline fn Tally.add(edit self, policy: Policy) -> Bool {
  claim result == (old @written + policy.premium <= max_written)
  claim if result { @adds(old self, policy) } else { self == old self }

  if policy.premium > max_written - @written { return false }
  @written += policy.premium
  @earned += running.earned_as_of(policy, @opening)

  split = policy.split()
  start = policy.effective - (@opening + 1)
  last = @changes.size - 1
  @changes[start.clamp(0, last)] += split.base + 1
  @changes[(start + split.spare).clamp(0, last)] -= 1
  @changes[(start + policy.term()).clamp(0, last)] -= split.base
  true
}

// What each policy of a batch adds to a tally. Its daily amount rises to `base + 1` at the slot
// `starts`, drops by a cent at `drops`, and falls to nothing at `ends`.
pub type Postings {
  premiums: [u32; capacity] = [0; capacity],
  earned: [u32; capacity] = [0; capacity],
  bases: [u32; capacity] = [0; capacity],
  starts: [u32; capacity] = [0; capacity],
  drops: [u32; capacity] = [0; capacity],
  ends: [u32; capacity] = [0; capacity],
}

pub fn Postings.new() -> Postings { Postings {} }

// The row's posting is that of this policy, for a tally of `days` days after `opening`.
pub spec fn Postings.has(self, row: Int, policy: Policy, opening: Int, days: Int) -> Bool {
  start = policy.effective - (opening + 1)
  0 <= row < capacity
    and @premiums[row] == policy.premium
    and @earned[row] == model.earned(policy, opening)
    and @bases[row] == policy.split().base
    and @starts[row] == max(min(start, days), 0)
    and @drops[row] == max(min(start + policy.split().spare, days), 0)
    and @ends[row] == max(min(start + policy.term(), days), 0)
}

const max_posted_premium = (1 << 31) - 1

// Works out a whole batch side by side. Returns false if a premium is too large for that.
pub simd fn Postings.prepare(edit self, batch: Batch, periods: Periods) -> Bool {
  claim result == batch.premiums[..batch.size].all(premium => premium <= max_posted_premium)
  claim every row in 0..batch.size {
    every policy: Policy {
      if result and batch.has(row, policy) { @has(row, policy, periods.dates[0], periods.days()) }
    }
  }

  simd512.enable()

  first_day = i32(periods.dates[0]) + 1
  last = i32(periods.dates[periods.dates.size - 1]) + 1 - first_day
  var largest = 0
  for premium in batch.premiums[..batch.size] { largest = max(largest, premium) }
  if largest > max_posted_premium { return false }

  for row in 0..batch.size {
    // The mask changes nothing, but spares the vectors a guard.
    premium = i32(batch.premiums[row] & max_posted_premium)
    term = batch.terms[row]
    base = premium / term
    spare = premium - base * term
    start = batch.effective[row] - first_day
    days = (-start).clamp(0, term)
    @premiums[row] = u32(premium)
    @earned[row] = u32(base * days + min(days, spare))
    @bases[row] = u32(base)
    @starts[row] = u32(max(min(start, last), 0))
    @drops[row] = u32(max(min(start + spare, last), 0))
    @ends[row] = u32(max(min(start + term, last), 0))
  }

  true
}

// The same as `add`, for a policy that has been prepared.
pub inline fn Tally.post(edit self, postings: Postings, row: Size) -> Bool {
  claim if not result { self == old self }
  claim every policy: Policy {
    if result and postings.has(row, policy, @opening, @changes.size - 1) { @adds(old self, policy) }
  }

  if postings.premiums[row] > max_written - @written { return false }
  @written += postings.premiums[row]
  @earned += postings.earned[row]

  edit changes = @changes[..]
  base = Int(postings.bases[row])
  changes[postings.starts[row]] += base + 1
  changes[postings.drops[row]] -= 1
  changes[postings.ends[row]] -= base
  true
}

// What the policies have earned together as of each of the dates. Summing the changes gives each
// day's amount, and summing those amounts gives the running total.
pub fn Tally.totals(self, periods: Periods) -> List<Int> {
  require periods.dates[0] == @opening and periods.days() == @changes.size - 1
  claim result.size == periods.dates.size
  claim every policies: [Policy] {
    if @is_of(policies) {
      every at, date in periods.dates { result[at] == model.total_earned(policies, date) }
    }
  }

  var running_totals: List<Int> = [@earned], total: Int = @earned, daily_amount = 0
  for at, change in @changes[..@changes.size - 1] {
    invariant running_totals.size == at + 1
    invariant every policies: [Policy] {
      if @is_of(policies) {
        total == model.total_earned(policies, @opening + at)
          and daily_amount
            == (if at == 0 { 0 } else { model.total_amount(policies, @opening + at) })
          and (every n, each in running_totals {
            each == model.total_earned(policies, @opening + n)
          })
      }
    }

    prove every policies: [Policy] {
      if @is_of(policies) {
        daily_amount + change == model.total_amount(policies, @opening + at + 1)
          and total + daily_amount + change == model.total_earned(policies, @opening + at + 1)
      }
    } by {
      running.changes_add_up(policies, @opening + 1, at)
      model.one_more_day(policies, @opening + at + 1)
    }

    daily_amount += change
    total += daily_amount
    running_totals.push(total)
  }

  periods.dates.map(date => running_totals[date - @opening])
}
