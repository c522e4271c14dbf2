// Rolls the unearned reserve of some policies forward, through each period of a range.
import ./model
import ./movements { Kind }
import ./periods { Periods }
import ./policy { Policy }
import ./statement { Method, tallied }
import ./tally { Tally }

// One period's amounts, which are cents unless `dollars.round_rows` has made them dollars. A policy
// that hasn't started is in `advance`, and not in the reserve.
pub data RollForward {
  opening: i128,
  new: i128,
  returned: i128,
  earned: i128,
  closing: i128,
  advance: i128,
}

// The same figures, as the model has them.
pub spec fn RollForward.exact(self) -> model.RollForward {
  model.RollForward {
    opening: @opening,
    new: @new,
    returned: @returned,
    earned: @earned,
    closing: @closing,
    advance: @advance,
  }
}

// Returns a row in cents for each period, for some policies that are listed and others that are
// tallied.
pub fn roll_forward(
  policies: [Policy],
  tallies: [Tally],
  periods: Periods,
  method: Method,
) -> List<RollForward> {
  require every tally in tallies {
    tally.periods.value == periods and tally.form is :roll_forward
  }

  spec all = policies + tallied(tallies)
  claim never panics
  claim result.size == periods.dates.size - 1
  claim every at, row in result {
    row.exact() == model.roll_forward(all, periods.dates[at], periods.dates[at + 1])
  }

  // Every cent is accounted for, within a period and from one to the next.
  claim every row in result {
    row.opening + row.new - row.returned - row.earned == row.closing
  }

  claim every at in 1..result.size { result[at].opening == result[at - 1].closing }

  // What's unearned is either in the reserve or in advance.
  claim every at, row in result {
    row.closing + row.advance
      == model.figures(all, periods.dates[at], periods.dates[at + 1]).unearned
  }

  // No figure is negative.
  claim every row in result { row.opening >= 0 and row.new >= 0 and row.returned >= 0 }
  claim every row in result { row.earned >= 0 and row.closing >= 0 and row.advance >= 0 }

  figures = statement.figures_with_tallies(policies, tallies, periods, method)
  started = moved(policies, tallies, :new, periods)
  returned = moved(policies, tallies, :returned, periods)
  List.filled_by(figures.size, at => {
    proof model.earned_is_within_premium(all, periods.dates[at])
    proof model.earned_is_within_premium(all, periods.dates[at + 1])
    proof model.reserve_from_totals(all, periods.dates[at])
    proof model.reserve_from_totals(all, periods.dates[at + 1])
    proof model.roll_forward_from_totals(all, periods.dates[at], periods.dates[at + 1])
    proof model.movements_never_fall(all, periods.dates[at], periods.dates[at + 1])

    row = figures[at]
    closing = started[at + 1] - returned[at + 1] - row.earned_to_date
    RollForward {
      opening: started[at] - returned[at] - (row.earned_to_date - row.earned),
      new: started[at + 1] - started[at],
      returned: returned[at + 1] - returned[at],
      earned: row.earned,
      closing,
      advance: row.unearned - closing,
    }
  })
}

// How much premium has moved in this way as of each of the dates.
fn moved(policies: [Policy], tallies: [Tally], kind: Kind, periods: Periods) -> List<i128> {
  proved require every tally in tallies {
    tally.periods.value == periods and tally.form is :roll_forward
  }

  claim never panics
  claim result.size == periods.dates.size
  claim every at, date in periods.dates {
    result[at] == movements.moved(policies + tallied(tallies), kind, date)
  }

  var totals = movements.totals(policies, kind, periods)
  proof model.earned_is_within_premium(policies, 0)
  for done, tally in tallies {
    spec so_far = policies + tallied(tallies[..done])

    invariant totals.size == periods.dates.size
    invariant every at, date in periods.dates { totals[at] == movements.moved(so_far, kind, date) }
    invariant model.total_premium(so_far) <= (policies.size + done) * Int.max_value()

    prove every date in periods.dates {
      0 <= movements.moved(so_far, kind, date) <= model.total_premium(so_far)
        and 0 <= movements.moved(tally.policies, kind, date) <= tally.premium
    } by {
      movements.moved_is_within_premium(so_far, kind, date)
      movements.moved_is_within_premium(tally.policies, kind, date)
    }

    more = tally.moved(kind)
    for at, edit total in totals { total += more[at] }
    prove policies + tallied(tallies[..done + 1]) == so_far + tally.policies
  }

  totals
}
