import time { Date }
import ./policy { Policy }

// Scans the date as a row's effective date, in the usual order of columns and in another.
fn expect_same_day(edit scanner: Scanner, edit batch: Batch, date: [u8]) {
  expected = Date.parse(date).map(each => Int(each.day_number()))
  other_columns = Columns { ..usual_columns, id: 1, portfolio: 0 }
  for columns in [usual_columns, other_columns] {
    text = concat(["p,a,1,", date, ",9999-12-31\n", [u8(0); padding]])
    is_read = scanner.scan(text, columns, :ids, edit batch) is not none
    expect is_read == (expected is not none and date != "9999-12-31".bytes)
    if is_read {
      expect batch.policy(0) == Policy { premium: 1, effective: expected else 0, expiry: 2_932_896 }
    }
  }
}

test "every month and day, in years of each kind" {
  var scanner = Scanner(), batch = Batch()
  year = each("0000", "1900", "2000", "2026", "2028", "9999")
  for month in 0..100 {
    for day in 0..40 {
      expect_same_day(edit scanner, edit batch, "{year}-{month.zero_pad(2)}-{day.zero_pad(2)}")
    }
  }
}

test "the turn of February in every year" {
  var scanner = Scanner(), batch = Batch()
  for year in 0..10_000 {
    for rest in ["02-28", "02-29", "03-01"] {
      expect_same_day(edit scanner, edit batch, "{year.zero_pad(4)}-{rest}")
    }
  }
}

test "any byte at any place in a date" {
  var scanner = Scanner(), batch = Batch()
  for at in 0..date_size {
    for byte in 0..256 {
      var text = copy "2012-10-10".bytes
      text[at] = u8(byte)
      expect_same_day(edit scanner, edit batch, text)
    }
  }
}

// How many of the rows one batch takes.
fn rows_scanned(header: Str, rows: Str) -> Int {
  columns = Columns(header.split(',').list())
  var scanner = Scanner(), batch = Batch()
  text = concat([rows, List.filled(padding, u8(0))])
  if scanner.scan(text, columns, :ids, edit batch) is none { 0 } else { batch.size }
}

test "ordinary books don't need the splitter" {
  (header, row) = each(
    ("policy,portfolio,premium_cents,effective,expiry", "p,home,5,2026-01-01,2027-01-01"),
    ("policy,portfolio,premium_cents,effective,expiry", "p,é a,123456789,2026-01-01,2027-01-01"),
    ("policy,premium_cents,effective,expiry,cancelled", "p,5,2026-01-01,2027-01-01,"),
    ("policy,premium_cents,effective,expiry,cancelled", "p,5,2026-01-01,2027-01-01,2026-06-01"),
    ("policy,premium_cents,effective,expiry", ",0,2026-01-01,2027-01-01"),
    ("expiry,,effective,policy,premium_cents", "2027-01-01,{"x".repeat(70)},2026-01-01,p,1"),
  )

  line = row + each("\n", "\r\n")
  expect rows_scanned("{header}", line.repeat(3)) == 3
  expect rows_scanned("{header}", line.repeat(300)) == capacity
}
