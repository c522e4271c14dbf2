// The earned and unearned premium of some policies, in each period of a range.
import ./periods { Periods }
import ./policy { Policy }
import ./running
import ./walk

pub type Method = running_total | day_by_day

// One period's amounts, in cents. The last two are as of the end of its last day.
pub data Figures { written: i128, earned: i128, earned_to_date: i128, unearned: i128 }

// Returns the figures for each period, for all of the policies together.
pub fn figures(policies: [Policy], periods: Periods, method: Method) -> List<Figures> {
  written = policies.sum(policy => i128(policy.premium))
  totals = match method {
    :running_total => running.totals(policies, periods)
    :day_by_day => walk.totals(policies, periods)
  }

  List.filled_by(totals.size - 1, at => Figures {
    written,
    earned: totals[at + 1] - totals[at],
    earned_to_date: totals[at + 1],
    unearned: written - totals[at + 1],
  })
}
