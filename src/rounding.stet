// What it means for a report to be in whole dollars. Only claims use this module.
import ./model { Figures, RollForward, Row }

pub spec fn nearest(cents: Int) -> Int { (cents + 50) / 100 }

// A row's figures, in the order that they're printed.
spec fn amounts(row: Row) -> [Int] {
  match row {
    :earnings(each) => [each.written, each.earned, each.earned_to_date, each.unearned]
    :roll_forward(each) => [
      each.opening,
      each.new,
      each.returned,
      each.earned,
      each.closing,
      each.advance,
    ]
  }
}

// Every cent or dollar of the row is accounted for, and no figure is negative.
pub spec fn is_sound(row: Row) -> Bool {
  adds_up = match row {
    :earnings(each) => each.earned_to_date + each.unearned == each.written
    :roll_forward(each) => each.opening + each.new - each.returned - each.earned == each.closing
  }

  adds_up and (every amount in amounts(row) { amount >= 0 })
}

// The figure is less than a dollar from its cents.
pub spec fn is_close(dollars: Int, cents: Int) -> Bool { -100 < 100 * dollars - cents < 100 }

// Each figure is its nearest dollar, or else it's one that may give way, and is still close.
spec fn is_near(dollars: Row, cents: Row) -> Bool {
  match (dollars, cents) {
    (:earnings(shown), :earnings(exact)) => shown.written == nearest(exact.written)
      and shown.earned == nearest(exact.earned)
      and shown.earned_to_date == nearest(exact.earned_to_date)
      and is_close(shown.unearned, exact.unearned)
    (:roll_forward(shown), :roll_forward(exact)) => shown.opening == nearest(exact.opening)
      and is_close(shown.new, exact.new)
      and is_close(shown.returned, exact.returned)
      and is_close(shown.earned, exact.earned)
      and shown.closing == nearest(exact.closing)
      and shown.advance == nearest(exact.advance)
    else => false
  }
}

// The row with each figure rounded by itself.
spec fn nearest_row(cents: Row) -> Row {
  match cents {
    :earnings(exact) => :earnings(Figures {
      written: nearest(exact.written),
      earned: nearest(exact.earned),
      earned_to_date: nearest(exact.earned_to_date),
      unearned: nearest(exact.unearned),
    })
    :roll_forward(exact) => :roll_forward(RollForward {
      opening: nearest(exact.opening),
      new: nearest(exact.new),
      returned: nearest(exact.returned),
      earned: nearest(exact.earned),
      closing: nearest(exact.closing),
      advance: nearest(exact.advance),
    })
  }
}

// The row in dollars adds up, and no figure gives way if the nearest dollars add up already.
pub spec fn is_rounded(dollars: Row, cents: Row) -> Bool {
  is_sound(dollars)
    and is_near(dollars, cents)
    and (dollars == nearest_row(cents) or not is_sound(nearest_row(cents)))
}

pub spec fn are_rounded(dollars: [Row], cents: [Row]) -> Bool {
  dollars.size == cents.size and (every at, row in dollars { is_rounded(row, cents[at]) })
}

pub proof fn no_figure_is_a_dollar_out(dollars: Row, cents: Row) {
  require is_sound(cents), is_rounded(dollars, cents)
  claim amounts(dollars).size == amounts(cents).size
  claim every at, amount in amounts(dollars) { -100 < 100 * amount - amounts(cents)[at] < 100 }
}

// A period that opens as the last one closed in cents does so in dollars too.
pub proof fn reserve_carries_over(dollars: [Row], cents: [Row], at: Int) {
  require are_rounded(dollars, cents), 0 < at < cents.size, carries_over(cents[at - 1], cents[at])
  claim carries_over(dollars[at - 1], dollars[at])
}

spec fn carries_over(row: Row, next: Row) -> Bool {
  row is :roll_forward(earlier)
    and next is :roll_forward(later)
    and later.opening == earlier.closing
}
