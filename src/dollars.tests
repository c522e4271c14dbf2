fn earnings(earned_to_date: i128, unearned: i128) -> Figures {
  Figures { written: earned_to_date + unearned, earned: earned_to_date, earned_to_date, unearned }
}

fn rolled(opening: i128, new: i128, returned: i128, earned: i128) -> RollForward {
  closing = opening + new - returned - earned
  RollForward { opening, new, returned, earned, closing, advance: 0 }
}

test "a figure goes to the nearest dollar, and 50 cents go up" {
  for (cents, dollars) in [(0, 0), (49, 0), (50, 1), (149, 1), (150, 2), (250, 3)] {
    expect round_earnings(earnings(cents, 0)) == earnings(dollars, 0)
    expect round_earnings(earnings(0, cents)) == earnings(0, dollars)
    expect round_roll_forward(RollForward { ..rolled(cents, 0, 0, 0), advance: cents })
      == RollForward { ..rolled(dollars, 0, 0, 0), advance: dollars }
  }
}

test "no figure is too large" {
  for (cents, dollars) in [
    (i128(Int.max_value()), i128(92_233_720_368_547_758)),
    (i128(Int.max_value()) + 43, i128(92_233_720_368_547_759)),
    (i128.max_value(), i128.max_value() / 100),
  ] {
    expect round_earnings(earnings(cents, 0)) == earnings(dollars, 0)
    expect round_roll_forward(rolled(0, cents, cents, 0)) == rolled(0, dollars, dollars, 0)
  }
}

test "unearned gives way if the nearest dollars don't add up to written" {
  expect round_earnings(earnings(50, 50)) == earnings(1, 0)
  expect round_earnings(earnings(40, 40)) == earnings(0, 1)
}

test "returned gives way first, then new, and last earned" {
  expect round_roll_forward(rolled(0, 520, 160, 160)) == rolled(0, 5, 1, 2)
  expect round_roll_forward(rolled(0, 520, 100, 160)) == rolled(0, 6, 1, 2)
  expect round_roll_forward(rolled(0, 500, 100, 150)) == rolled(0, 5, 1, 1)
}

test "two figures give way if the nearest dollars are out by two" {
  expect round_roll_forward(rolled(549, 149, 50, 50)) == rolled(5, 2, 0, 1)
  expect round_roll_forward(rolled(550, 150, 49, 49)) == rolled(6, 1, 1, 0)
}

fn amounts(row: RollForward) -> [i128; 5] {
  [row.opening, row.new, row.returned, row.earned, row.closing]
}

const edges = [0, 1, 25, 49, 50, 51, 75, 99, 100]

test "a roll-forward adds up, with no more figures moved than it takes" {
  for opening in edges {
    for new in edges {
      for returned in edges {
        for earned in edges {
          expect_balanced(rolled(200 + opening, new, returned, earned))
        }
      }
    }
  }
}

fn expect_balanced(cents: RollForward) {
  dollars = round_roll_forward(cents)
  expect dollars == rolled(dollars.opening, dollars.new, dollars.returned, dollars.earned)

  plain = amounts(cents).map(amount => (amount + 50) / 100)
  var moved = 0
  for at, amount in amounts(dollars) {
    expect (100 * amount - amounts(cents)[at]).abs() < 100
    moved += Int(amount != plain[at])
  }

  expect moved == (plain[0] + plain[1] - plain[2] - plain[3] - plain[4]).abs()
  expect dollars.opening == plain[0] and dollars.closing == plain[4]
}
