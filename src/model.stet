// What the figures mean, in terms of the daily amounts. Only claims use this module.
import ./form { Form }
import ./periods { Periods }
import ./policy { Policy }

// The sum of the policy's amounts on `day` and all earlier days.
pub spec fn earned(policy: Policy, day: Int) -> Int {
  claim result
    == policy.split().base * days_earned(policy, day)
      + min(days_earned(policy, day), policy.split().spare)
  claim 0 <= result <= policy.premium
  decreases day - policy.effective + 1

  if day < policy.effective { return 0 }
  earned(policy, day - 1) + amount(policy, day)
}

pub spec fn days_earned(policy: Policy, day: Int) -> Int {
  max(0, min(day + 1, policy.end()) - policy.effective)
}

pub spec fn amount(policy: Policy, day: Int) -> Int {
  if policy.effective <= day < policy.end() { policy.amount_on(day) } else { 0 }
}

// By the end of `day`, a policy that has ended has returned all that it didn't earn.
pub spec fn returned(policy: Policy, day: Int) -> Int {
  if day >= policy.end() { policy.premium - earned(policy, day) } else { 0 }
}

// The policy's full premium, if it has started by the end of `day`.
pub spec fn started(policy: Policy, day: Int) -> Int {
  if policy.effective <= day { policy.premium } else { 0 }
}

pub spec data Figures { written: Int, earned: Int, earned_to_date: Int, unearned: Int }

// The policies' figures for the days after `opening`, through `closing`.
pub spec fn figures(policies: [Policy], opening: Int, closing: Int) -> Figures {
  Figures {
    written: total_written(policies, closing),
    earned: total_earned(policies, closing) - total_earned(policies, opening),
    earned_to_date: total_earned(policies, closing),
    unearned: total_written(policies, closing) - total_earned(policies, closing),
  }
}

pub spec data RollForward {
  opening: Int,
  new: Int,
  returned: Int,
  earned: Int,
  closing: Int,
  advance: Int,
}

// How the policies' reserve moved in the days after `opening`, through `closing`. Each figure is a
// sum of its own, and none is worked out from the others.
pub spec fn roll_forward(policies: [Policy], opening: Int, closing: Int) -> RollForward {
  RollForward {
    opening: total_reserve(policies, opening),
    new: policies.sum(each => if opening < each.effective <= closing { each.premium } else { 0 }),
    returned: policies.sum(each => if opening < each.end() <= closing {
      returned(each, each.end())
    } else {
      0
    }),
    earned: figures(policies, opening, closing).earned,
    closing: total_reserve(policies, closing),
    advance: policies.sum(each => if each.effective > closing { each.premium } else { 0 }),
  }
}

// The unearned premium of the policies that have started by the end of `day`.
pub spec fn total_reserve(policies: [Policy], day: Int) -> Int {
  policies.sum(policy => if policy.effective <= day {
    policy.premium - returned(policy, day) - earned(policy, day)
  } else {
    0
  })
}

// The figures on one line of a report.
pub spec type Row = earnings(Figures) | roll_forward(RollForward)

pub spec fn row(policies: [Policy], opening: Int, closing: Int, form: Form) -> Row {
  match form {
    :earnings => :earnings(figures(policies, opening, closing))
    :roll_forward => :roll_forward(roll_forward(policies, opening, closing))
  }
}

// The policies' figures for each period.
pub spec fn statement(policies: [Policy], periods: Periods, form: Form) -> [Row] {
  claim result.size == periods.dates.size - 1
  claim every at, each in result {
    each == row(policies, periods.dates[at], periods.dates[at + 1], form)
  }

  range_list(0, periods.dates.size - 1)
    .map(at => row(policies, periods.dates[at], periods.dates[at + 1], form))
}

pub spec fn total_premium(policies: [Policy]) -> Int { policies.sum(policy => policy.premium) }

pub spec fn total_written(policies: [Policy], day: Int) -> Int {
  total_premium(policies) - total_returned(policies, day)
}

pub spec fn total_earned(policies: [Policy], day: Int) -> Int {
  policies.sum(policy => earned(policy, day))
}

pub spec fn total_returned(policies: [Policy], day: Int) -> Int {
  policies.sum(policy => returned(policy, day))
}

pub spec fn total_started(policies: [Policy], day: Int) -> Int {
  policies.sum(policy => started(policy, day))
}

pub spec fn total_amount(policies: [Policy], day: Int) -> Int {
  policies.sum(policy => amount(policy, day))
}

pub proof fn one_more_day(policies: [Policy], day: Int) {
  claim total_earned(policies, day) == total_earned(policies, day - 1) + total_amount(policies, day)
}

pub proof fn earned_is_within_premium(policies: [Policy], day: Int) {
  claim 0 <= total_earned(policies, day) <= total_premium(policies)
  claim total_premium(policies) <= policies.size * Int.max_value()

  // Only premium that has started can be earned or returned, and no cent is both.
  claim total_returned(policies, day) >= 0
  claim total_earned(policies, day) + total_returned(policies, day) <= total_started(policies, day)
  claim total_started(policies, day) <= total_premium(policies)
}

pub proof fn earned_never_falls(policies: [Policy], day: Int, later: Int) {
  require day <= later
  claim total_earned(policies, day) <= total_earned(policies, later)
}

pub proof fn movements_never_fall(policies: [Policy], day: Int, later: Int) {
  require day <= later
  claim total_started(policies, day) <= total_started(policies, later)
  claim total_returned(policies, day) <= total_returned(policies, later)
}

// A roll-forward can be worked out from totals as of its two dates.
pub proof fn roll_forward_from_totals(policies: [Policy], opening: Int, closing: Int) {
  require opening <= closing

  spec rolled = roll_forward(policies, opening, closing)
  claim rolled.new == total_started(policies, closing) - total_started(policies, opening)
  claim rolled.returned == total_returned(policies, closing) - total_returned(policies, opening)
  claim rolled.advance == total_premium(policies) - total_started(policies, closing)
}

pub proof fn reserve_from_totals(policies: [Policy], day: Int) {
  claim total_reserve(policies, day)
    == total_started(policies, day) - total_returned(policies, day) - total_earned(policies, day)
}

// Cancelling one of a book's policies changes no figure of a period that ends before that date.
pub proof fn cancelling_restates_nothing_earlier(
  before: [Policy],
  cancelled: Policy,
  after: [Policy],
  opening: Int,
  closing: Int,
  form: Form,
) {
  require opening <= closing < cancelled.end()

  spec whole = Policy { ..cancelled, days_cancelled: 0 }
  claim row(before + [cancelled] + after, opening, closing, form)
    == row(before + [whole] + after, opening, closing, form)

  (book, whole_book) = (before + [cancelled] + after, before + [whole] + after)
  same_totals_until_cancelled(before, cancelled, after, opening)
  same_totals_until_cancelled(before, cancelled, after, closing)
  roll_forward_from_totals(book, opening, closing)
  roll_forward_from_totals(whole_book, opening, closing)
}

proof fn same_totals_until_cancelled(
  before: [Policy],
  cancelled: Policy,
  after: [Policy],
  day: Int,
) {
  require day < cancelled.end()

  spec whole = Policy { ..cancelled, days_cancelled: 0 }
  spec book = before + [cancelled] + after
  spec whole_book = before + [whole] + after
  claim total_premium(book) == total_premium(whole_book)
  claim total_earned(book, day) == total_earned(whole_book, day)
  claim total_returned(book, day) == total_returned(whole_book, day)
  claim total_started(book, day) == total_started(whole_book, day)
  claim total_reserve(book, day) == total_reserve(whole_book, day)

  prove earned(cancelled, day) == earned(whole, day)
}

// A cancellation takes out of the reserve all that the policy had there, and no more.
pub proof fn nothing_is_left_once_ended(policy: Policy, day: Int) {
  require day >= policy.end()
  claim earned(policy, day) + policy.return_premium() == policy.premium
  claim figures([policy], day - 1, day).written == earned(policy, day)
  claim figures([policy], day - 1, day).unearned == 0 and total_reserve([policy], day) == 0
}
