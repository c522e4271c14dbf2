import ./batch { Span }
import ./fixtures { Nearby, periods_of }
import ./periods { Step }
import ./walk

fn expect_walk(policies: [Policy], periods: Periods) {
  var tally = Tally(Frozen.of(periods), :roll_forward), added = List<Policy>()
  for policy in policies {
    if tally.add(policy) { added.push(policy) } else { expect policy.premium > 1 << 32 }
  }

  expect tally.premium == added.sum(policy => Int(policy.premium))
  expect tally.totals() == walk.totals(added, periods)
  other = posted(policies, periods)
  expect (other.premium, other.earned, other.changes)
    == (tally.premium, tally.earned, tally.changes)
  for kind in Kind.all {
    expect tally.moved(kind) == movements.totals(added, kind, periods)
    expect other.moved(kind) == tally.moved(kind)
  }
}

// Tallies the policies by way of postings, wherever those can be prepared.
fn posted(policies: [Policy], periods: Periods) -> Tally {
  var tally = Tally(Frozen.of(periods), :roll_forward), postings = Postings(periods.range())
  for few in policies.chunks(40) {
    var batch = Batch()
    for policy in few { batch.push(Span { start: 0, size: 0 }, policy) }
    is_prepared = postings.prepare(batch)
    expect is_prepared == few.all(policy => policy.premium < 1 << 31)
    for row, policy in few {
      _ = if is_prepared { tally.post(postings, row) } else { tally.add(policy) }
    }
  }

  tally
}

test "a tally's totals are the sums of its policies' walks" (
  nearby: List<(Nearby, u32)>,
  from: i8,
  extra_days: u8,
  step: Step,
  shift: u8,
) {
  policies = nearby.map(((near, premium)) => near.policy(premium >> (Int(shift) % 32)))
  expect_walk(policies, periods_of(from, Int(from) + extra_days, step))
}

test "every way that a short policy can lie across a short range" {
  days_cancelled = each(0..7)
  periods = periods_of(0, 3, :day)
  for effective in -6..6 {
    for term in max(days_cancelled, 1)..7 {
      for premium in 0..14 {
        expect_walk(
          [Policy { premium, effective, expiry: effective + term, days_cancelled }],
          periods,
        )
      }
    }
  }
}

test "a tally refuses what would overflow it" {
  policy = Policy { premium: each(1 << 61, 1 << 62, Int.max_value()), effective: 0, expiry: 1 }
  expect_walk(List.filled(5, policy), periods_of(each(-1, 0, 1), 3, :day))
}

test "the largest premiums that are posted, and the furthest dates" {
  premium = each((1 << 31) - 1, 1 << 31)
  policy = each(
    Policy { premium, effective: -719_528, expiry: -719_527 },
    Policy { premium, effective: -719_528, expiry: 2_932_896 },
    Policy { premium, effective: 2_932_895, expiry: 2_932_896 },
  )

  from = each(-719_528, 2_932_893)
  periods = periods_of(from, from + 3, :day)
  expect posted([policy], periods).totals()
    == periods.dates.map(date => i128(running.earned_as_of(policy, date)))
}
