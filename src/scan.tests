import sim
import time { Date }

fn scanned_day(text: [u8]) -> Int? {
  (day, flaws) = day_number(text.load_le64(0), text.load_le16(8))
  if flaws == 0 { Int(day) } else { none }
}

fn expect_same_day(text: [u8]) {
  expect scanned_day(text) == Date.parse(text).map(date => Int(date.day_number()))
}

test "every month and day, in years of each kind" {
  year = each("0000", "1900", "2000", "2026", "2028", "9999")
  for month in 0..100 {
    for day in 0..40 {
      expect_same_day("{year}-{month.zero_pad(2)}-{day.zero_pad(2)}")
    }
  }
}

test "the turn of February in every year" {
  for year in 0..10_000 {
    for rest in ["02-28", "02-29", "03-01"] { expect_same_day("{year.zero_pad(4)}-{rest}") }
  }
}

test "any byte at any place in a date" {
  for at in 0..date_size {
    for byte in 0..256 {
      var text = copy "2012-10-10".bytes
      text[at] = u8(byte)
      expect_same_day(text)
    }
  }
}

// How many of the rows one batch takes.
fn rows_scanned(header: Str, rows: Str) -> Int {
  columns = Columns(header.split(',').map(name => "{name}"))
  var scanner = Scanner(), batch = Batch {}
  text = concat([rows, List.filled(padding, u8(0))])
  if scanner.scan(text, columns, :id, edit batch) is none { 0 } else { batch.size }
}

test "ordinary books don't need the CSV reader" {
  (header, row) = each(
    ("policy,portfolio,premium_cents,effective,expiry", "p,home,5,2026-01-01,2027-01-01"),
    ("policy,portfolio,premium_cents,effective,expiry", "p,é a,123456789,2026-01-01,2027-01-01"),
    ("policy,premium_cents,effective,expiry", ",0,2026-01-01,2027-01-01"),
    ("expiry,,effective,policy,premium_cents", "2027-01-01,{"x".repeat(70)},2026-01-01,p,1"),
  )

  line = row + each("\n", "\r\n")
  expect rows_scanned("{header}", line.repeat(3)) == 3
  expect rows_scanned("{header}", line.repeat(300)) == capacity
}
