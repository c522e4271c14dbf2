import ./fixtures { periods_of }

// The dates are -1, 30 and 40.
const two_months = periods_of(0, 40, :month)

test "premium moves in the period that has its date" {
  (day, expected) = each(
    (-5, [1, 1, 1]),
    (-1, [1, 1, 1]),
    (0, [0, 1, 1]),
    (30, [0, 1, 1]),
    (31, [0, 0, 1]),
    (40, [0, 0, 1]),
    (41, [0, 0, 0]),
  )

  starting = Policy { premium: 100, effective: day, expiry: day + 3, days_cancelled: 1 }
  expect totals([starting], :new, two_months) == expected.map(times => i128(100 * times))
  ending = Policy { ..starting, effective: day - 2, expiry: day + 1 }
  expect totals([ending], :returned, two_months) == expected.map(times => i128(33 * times))
}

test "movements can be larger than any one premium" {
  flat = Policy { premium: Int.max_value(), effective: 0, expiry: 9, days_cancelled: 9 }
  all = i128(Int.max_value()) * 3
  expect totals(List.filled(3, flat), each(Kind.all), two_months) == [0, all, all]
}
