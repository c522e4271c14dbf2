fn expect_printed(numbers: [Short]) {
  var digits = Digits()
  digits.set(numbers)
  for at, number in numbers {
    expect digits.text[8 * (at + 1) - digits.counts[at]..8 * (at + 1)] == "{number}".bytes
  }
}

test "numbers on each side of a power of ten" {
  power = u32(10).pow(each(0..8))
  expect_printed([power - 1, power, power + 1, 99_999_999])
}

test "any numbers" (numbers: List<Short>) { expect_printed(numbers) }
