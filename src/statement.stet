// The earned and unearned premium of some policies, in each period of a range.
import ./model
import ./movements
import ./periods { Periods }
import ./policy { Policy }
import ./running
import ./tally { Tally }
import ./walk

pub type Method = running_total | day_by_day

// One period's amounts, which are cents unless `dollars.round_rows` has made them dollars. All but
// `earned` are as of the end of its last day.
pub data Figures { written: i128, earned: i128, earned_to_date: i128, unearned: i128 }

// The same figures, as the model has them.
pub spec fn Figures.exact(self) -> model.Figures {
  model.Figures {
    written: @written,
    earned: @earned,
    earned_to_date: @earned_to_date,
    unearned: @unearned,
  }
}

// Returns the figures in cents for each period, for all of the policies together.
pub fn figures(policies: [Policy], periods: Periods, method: Method) -> List<Figures> {
  claim never panics
  claim result.size == periods.dates.size - 1

  // Whichever method is used, each figure is a sum of the policies' own amounts.
  claim every at, row in result {
    row.written == model.total_written(policies, periods.dates[at + 1])
      and row.earned_to_date == model.total_earned(policies, periods.dates[at + 1])
      and row.earned == row.earned_to_date - model.total_earned(policies, periods.dates[at])
  }

  // Every cent is accounted for, and no figure is negative.
  claim every row in result { row.earned_to_date + row.unearned == row.written }
  claim every row in result { 0 <= row.earned <= row.earned_to_date and row.unearned >= 0 }

  // The naive method really is the walk, or comparing the two would show nothing.
  claim if method is :day_by_day { walk.totals called and running.totals never called }

  var premium = i128(0), has_returns = false
  for done, policy in policies {
    invariant has_returns or (every each in policies[..done] { each.days_cancelled == 0 })

    premium += policy.premium
    has_returns |= policy.days_cancelled > 0
  }

  totals = match method {
    :running_total => running.totals(policies, periods)
    :day_by_day => walk.totals(policies, periods)
  }

  prove every date in periods.dates {
    0 <= model.total_earned(policies, date) <= model.total_written(policies, date) <= premium
  } by {
    model.earned_is_within_premium(policies, date)
  }

  var rows = List.filled_by(totals.size - 1, at => Figures {
    written: premium,
    earned: totals[at + 1] - totals[at],
    earned_to_date: totals[at + 1],
    unearned: premium - totals[at + 1],
  })

  // This may be called for each policy of a book, and most have nothing to return.
  if not has_returns { return rows }
  returned = movements.totals(policies, :returned, periods)
  for at, edit row in rows {
    row.written -= returned[at + 1]
    row.unearned -= returned[at + 1]
  }

  rows
}

// The policies that these tallies have taken.
pub spec fn tallied(tallies: [Tally]) -> [Policy] { tallies.flat_map(tally => tally.policies) }

// These are the policies' figures for each period.
pub spec fn are_figures(rows: [Figures], policies: [Policy], periods: Periods) -> Bool {
  rows.size == periods.dates.size - 1
    and (every at, row in rows {
      written = model.total_written(policies, periods.dates[at + 1])
      to_date = model.total_earned(policies, periods.dates[at + 1])
      row.written == written
        and row.earned == to_date - model.total_earned(policies, periods.dates[at])
        and row.earned_to_date == to_date
        and row.unearned == written - to_date
    })
}

// The same as `figures`, for some policies that are listed and others that have been tallied.
pub fn figures_with_tallies(
  policies: [Policy],
  tallies: [Tally],
  periods: Periods,
  method: Method,
) -> List<Figures> {
  require every tally in tallies { tally.periods.value == periods }
  claim never panics
  claim are_figures(result, policies + tallied(tallies), periods)

  // Every cent is accounted for, and no figure is negative.
  claim every row in result { row.earned_to_date + row.unearned == row.written }
  claim every row in result { 0 <= row.earned <= row.earned_to_date and row.unearned >= 0 }

  var rows = figures(policies, periods, method)
  proof model.earned_is_within_premium(policies, 0)
  for done, tally in tallies {
    spec so_far = policies + tallied(tallies[..done])

    invariant are_figures(rows, so_far, periods)
    invariant model.total_premium(so_far) <= (policies.size + done) * Int.max_value()

    add_tally(edit rows, tally, periods, proof_only(so_far))
    prove policies + tallied(tallies[..done + 1]) == so_far + tally.policies
  }

  proof figures_are_in_range(rows, policies + tallied(tallies), periods)
  rows
}

fn add_tally(
  edit rows: [Figures],
  tally: Tally,
  periods: Periods,
  so_far: ProofOnly<List<Policy>>,
) {
  proved require tally.periods.value == periods, are_figures(rows, so_far, periods)
  proved require model.total_premium(so_far) <= 1 << 126
  claim never panics
  claim are_figures(rows, so_far + tally.policies, periods)

  totals = tally.totals()
  returned = tally.moved(:returned)
  proof figures_are_in_range(rows, so_far, periods)
  prove every date in periods.dates {
    0
      <= model.total_earned(tally.policies, date)
      <= model.total_written(tally.policies, date)
      <= tally.premium
  } by {
    model.earned_is_within_premium(tally.policies, date)
  }

  for at, edit row in rows {
    written = tally.premium - returned[at + 1]
    row.written += written
    row.earned += totals[at + 1] - totals[at]
    row.earned_to_date += totals[at + 1]
    row.unearned += written - totals[at + 1]
  }
}

proof fn figures_are_in_range(rows: [Figures], policies: [Policy], periods: Periods) {
  require are_figures(rows, policies, periods)
  claim every at, row in rows {
    0 <= row.earned <= row.earned_to_date <= row.written
      and 0 <= row.unearned <= row.written
      and row.written <= model.total_premium(policies)
  } by {
    model.earned_is_within_premium(policies, periods.dates[at + 1])
    model.earned_never_falls(policies, periods.dates[at], periods.dates[at + 1])
  }
}
