// The earned and unearned premium of some policies, in each period of a range.
import ./model
import ./periods { Periods }
import ./policy { Policy }
import ./running
import ./tally { Tally }
import ./walk

pub type Method = running_total | day_by_day

// One period's amounts, in cents. The last two are as of the end of its last day.
pub data Figures { written: i128, earned: i128, earned_to_date: i128, unearned: i128 }

// Returns the figures for each period, for all of the policies together.
pub fn figures(policies: [Policy], periods: Periods, method: Method) -> List<Figures> {
  claim result.size == periods.dates.size - 1

  // Whichever method is used, each figure is a sum of the policies' own amounts.
  claim every at, row in result {
    row.written == model.total_written(policies)
      and row.earned_to_date == model.total_earned(policies, periods.dates[at + 1])
      and row.earned == row.earned_to_date - model.total_earned(policies, periods.dates[at])
  }

  // Every cent is accounted for, and no figure is negative.
  claim every row in result { row.earned_to_date + row.unearned == row.written }
  claim every row in result { 0 <= row.earned <= row.earned_to_date and row.unearned >= 0 }

  written = policies.sum(policy => i128(policy.premium))
  totals = match method {
    :running_total => running.totals(policies, periods)
    :day_by_day => walk.totals(policies, periods)
  }

  List.filled_by(totals.size - 1, at => Figures {
    written,
    earned: totals[at + 1] - totals[at],
    earned_to_date: totals[at + 1],
    unearned: written - totals[at + 1],
  })
}

// The same, for some policies that are listed and others that have been tallied.
pub fn figures_with_tallies(
  policies: [Policy],
  tallies: [Tally],
  periods: Periods,
  method: Method,
) -> List<Figures> {
  var rows = figures(policies, periods, method)
  for tally in tallies { add_tally(edit rows, tally, periods) }
  rows
}

fn add_tally(edit rows: [Figures], tally: Tally, periods: Periods) {
  require rows.size == periods.dates.size - 1

  // Each figure grows by that of the policies that were tallied.
  claim every policies: [Policy] {
    if tally.is_of(policies) {
      every at, row in rows {
        is_sum(row, (old rows)[at], policies, periods.dates[at], periods.dates[at + 1])
      }
    }
  }

  totals = tally.totals(periods)
  for at, edit row in rows {
    row.written += tally.written
    row.earned += totals[at + 1] - totals[at]
    row.earned_to_date += totals[at + 1]
    row.unearned += tally.written - totals[at + 1]
  }
}

// `sum` is `row` plus these policies' figures for the days after `opening` through `closing`.
spec fn is_sum(sum: Figures, row: Figures, policies: [Policy], opening: Int, closing: Int) -> Bool {
  written = model.total_written(policies)
  to_date = model.total_earned(policies, closing)
  sum.written == row.written + written
    and sum.earned == row.earned + to_date - model.total_earned(policies, opening)
    and sum.earned_to_date == row.earned_to_date + to_date
    and sum.unearned == row.unearned + written - to_date
}
