// Tests what a row's cells may be, by reading whole books.
import ./book { expect_plain_reading, header, parse, refusal }

test "a doubled quote in a portfolio's name is one quote" {
  expect parse("portfolio,{header}\"a\"\"\"\"b\",p,1,1970-01-01,1970-01-02")[0].portfolio
    == "a\"\"b"
}

test "a premium is whole cents, and never negative" {
  premium = each("-1", "1.50", "", " 1", "1e3", "9223372036854775808")
  expect refusal(header + "a,{premium},2026-01-01,2027-01-01\n")
    == "2: premium_cents must be a whole number from 0 to 9223372036854775807"
}

test "a term is two real dates, in order" {
  expect refusal(header + "a,1,2026-02-29,2027-01-01")
    == "2: effective must be a real date, written as YYYY-MM-DD"
  expect refusal(header + "\na,1,2026-01-01,1/1/2027")
    == "3: expiry must be a real date, written as YYYY-MM-DD"
  expect refusal(header + "a,1,2026-01-01,{each("2026-01-01", "2025-12-31")}")
    == "2: expiry must be later than effective"
}

const cancelled_header = "policy,premium_cents,effective,expiry,cancelled\n"

test "a cancellation is empty, or a date from the effective date through the expiry date" {
  quote = each("", "\"")
  start = cancelled_header + "a,100,1970-01-02,1970-01-05,"
  for (cell, days) in [("", 0), ("1970-01-02", 3), ("1970-01-04", 1), ("1970-01-05", 0)] {
    expect parse("{start}{quote}{cell}{quote}\n")[0].policy
      == Policy { premium: 100, effective: 1, expiry: 4, days_cancelled: days }
  }

  for cell in ["1970-01-01", "1970-01-06", "0000-01-01", "9999-12-31"] {
    text = "{start}{quote}{cell}{quote}\n"
    expect refusal(text) == "2: cancelled must be a date from effective through expiry"
    expect_plain_reading(text)
  }

  for cell in [" ", "no", "0", "1970-01-03 ", "1970-1-3", "1970-02-30"] {
    text = "{start}{quote}{cell}{quote}\n"
    expect refusal(text) == "2: cancelled must be a real date, written as YYYY-MM-DD"
    expect_plain_reading(text)
  }
}

test "a cancellation isn't carried over to the same row of the next batch" {
  row = "p,100,2026-01-01,2027-01-01,"
  text = cancelled_header + "{row}2026-02-01\n".repeat(256) + "{row}\n".repeat(300)
  expect_plain_reading(text)
}
