fn date(text: Str) -> Date { Date.parse(text) else panic("a test's date is valid") }

fn spans(from: Str, to: Str, step: Step) -> List<Text> {
  Periods(date(from), date(to), step).spans().map(((first, last)) => "{first} {last}")
}

test "the first and last months are cut to the range" {
  expect spans("2027-12-15", "2028-03-01", :month) == [
    "2027-12-15 2027-12-31",
    "2028-01-01 2028-01-31",
    "2028-02-01 2028-02-29",
    "2028-03-01 2028-03-01",
  ]
  expect spans("2100-01-31", "2100-02-28", :month)
    == ["2100-01-31 2100-01-31", "2100-02-01 2100-02-28"]
}

test "a range of one day is one period" {
  day = each("0000-01-01", "2026-06-30", "9999-12-31")
  expect spans(day, day, each(Step.all)) == ["{day} {day}"]
}

test "days and whole ranges" {
  expect spans("2026-12-31", "2027-01-01", :day)
    == ["2026-12-31 2026-12-31", "2027-01-01 2027-01-01"]
  expect spans("2026-01-15", "2027-03-01", :range) == ["2026-01-15 2027-03-01"]
}
