// The running totals of any number of policies, kept without keeping the policies.
import cpu/simd512
import ./batch { Batch, capacity }
import ./periods { Periods }
import ./policy { Cents, Day, Policy }
import ./running

// A tally takes no more premium than this, so that all of its sums fit in an Int.
const max_written = 1 << 62

// `earned` is as of the day `opening`. `changes[n]` is how much more is earned on the day
// `opening + 1 + n` than on the day before, as in `running.add_changes`.
pub type Tally {
  opening: Day,
  pub readonly written: Cents = 0,
  earned: Cents = 0,
  changes: List<Int>,
} where changes.size >= 1

pub fn Tally.new(periods: Periods) -> Tally {
  Tally { opening: periods.dates[0], changes: List.filled(periods.days() + 1, 0) }
}

// Returns false, and changes nothing, if the tally has no room for the policy's premium.
pub inline fn Tally.add(edit self, policy: Policy) -> Bool {
  if policy.premium > max_written - @written { return false }
  @written += policy.premium
  @earned += running.earned_as_of(policy, @opening)

  split = policy.split()
  start = policy.effective - (@opening + 1)
  last = @changes.size - 1
  @changes[start.clamp(0, last)] += split.base + 1
  @changes[(start + split.spare).clamp(0, last)] -= 1
  @changes[(start + policy.term()).clamp(0, last)] -= split.base
  true
}

// What each policy of a batch adds to a tally. Its daily amount rises to `base + 1` at the slot
// `starts`, drops by a cent at `drops`, and falls to nothing at `ends`.
pub type Postings {
  premiums: [u32; capacity] = [0; capacity],
  earned: [u32; capacity] = [0; capacity],
  bases: [u32; capacity] = [0; capacity],
  starts: [u32; capacity] = [0; capacity],
  drops: [u32; capacity] = [0; capacity],
  ends: [u32; capacity] = [0; capacity],
}

pub fn Postings.new() -> Postings { Postings {} }

const max_posted_premium = (1 << 31) - 1

// Works out a whole batch side by side. Returns false if a premium is too large for that.
pub simd fn Postings.prepare(edit self, batch: Batch, periods: Periods) -> Bool {
  simd512.enable()

  first_day = i32(periods.dates[0]) + 1
  last = i32(periods.dates[periods.dates.size - 1]) + 1 - first_day
  var all_bits = 0
  for premium in batch.premiums[..batch.size] { all_bits |= premium }
  if all_bits > max_posted_premium { return false }

  for row in 0..batch.size {
    premium = i32(batch.premiums[row] & max_posted_premium)
    term = batch.terms[row]
    base = premium / term
    spare = premium - base * term
    start = batch.effective[row] - first_day
    days = (-start).clamp(0, term)
    @premiums[row] = u32(premium)
    @earned[row] = u32(base * days + min(days, spare))
    @bases[row] = u32(base)
    @starts[row] = u32(max(min(start, last), 0))
    @drops[row] = u32(max(min(start + spare, last), 0))
    @ends[row] = u32(max(min(start + term, last), 0))
  }

  true
}

// The same as `add`, for a policy that has been prepared.
pub inline fn Tally.post(edit self, postings: Postings, row: Size) -> Bool {
  if postings.premiums[row] > max_written - @written { return false }
  @written += postings.premiums[row]
  @earned += postings.earned[row]

  edit changes = @changes[..]
  base = Int(postings.bases[row])
  changes[postings.starts[row]] += base + 1
  changes[postings.drops[row]] -= 1
  changes[postings.ends[row]] -= base
  true
}

// What the policies have earned together as of each of the dates. Summing the changes gives each
// day's amount, and summing those amounts gives the running total.
pub fn Tally.totals(self, periods: Periods) -> List<Int> {
  require periods.dates[0] == @opening and periods.days() == @changes.size - 1

  var running_totals: List<Int> = [@earned], total: Int = @earned, daily_amount = 0
  for change in @changes[..@changes.size - 1] {
    daily_amount += change
    total += daily_amount
    running_totals.push(total)
  }

  periods.dates.map(date => running_totals[date - @opening])
}
