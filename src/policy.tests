// Largest-remainder rounding as a textbook gives it, for any weights. Ties go to the earliest.
fn largest_remainder(total: Int, weights: [Int]) -> List<Int> {
  whole = weights.sum()
  var shares = weights.map(weight => Int(i128(total) * weight / whole))
  by_remainder =
    List.filled_by(weights.size, at => at).sorted_by(at => -Int(i128(total) * weights[at] % whole))
  for at in by_remainder[..total - shares.sum()] { shares[at] += 1 }
  shares
}

fn daily_amounts(premium: Cents, term: Int) -> List<Int> {
  policy = Policy { premium, effective: 100, expiry: 100 + term }
  List.filled_by(term, day => policy.amount_on(100 + day))
}

test "the earliest days get the spare cents" {
  expect daily_amounts(100, 3) == [34, 33, 33]
  expect daily_amounts(2, 4) == [1, 1, 0, 0]
  expect daily_amounts(0, 2) == [0, 0]
  expect daily_amounts(Int.max_value(), 1) == [Int.max_value()]
}

test "the split is the textbook's" (premium: Cents, extra_days: u8) {
  term = 1 + Int(extra_days)
  expect daily_amounts(premium, term) == largest_remainder(premium, List.filled(term, 1))
}

test "a cancellation returns what its own day and the later ones would have earned" (
  premium: Cents,
  extra_days: u8,
  days: u8,
) {
  term = 1 + Int(extra_days)
  in_force = Int(days) % (term + 1)
  policy = Policy { premium, effective: 0, expiry: term, days_cancelled: term - in_force }
  shares = largest_remainder(premium, List.filled(term, 1))
  expect List.filled_by(term, day => policy.amount_on(day))
    == shares[..in_force] + List.filled(term - in_force, 0)
  expect policy.return_premium() == shares[in_force..].sum()
}
