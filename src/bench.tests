test "books grow tenfold, up to the size that was asked for" {
  expect sizes(5) == [5]
  expect sizes(1000) == [1000]
  expect sizes(250_000) == [1000, 10_000, 100_000, 250_000]
}

test "a row has the time per policy and per book" {
  expect row(2_000_000, "roll-up", Times { running_total: 9e6, day_by_day: 9e8 })
    == " 2,000,000  roll-up             4.5       450.0           9.00      900.00   100.0x\n"
}
