// Cuts a range of as-of dates into the periods that a report has rows for.
import time { Date }
import ./policy { Day }

// How long a period is. With `range`, the whole range is one period.
pub type Step = day | month | range

// The dates on which a report takes a balance: the day before its range, and then the last day of
// each period.
pub type Periods { pub readonly dates: List<Day> }
  claim @dates.size >= 2
  claim every j in 0..@dates.size {
    every i in 0..j { @dates[i] < @dates[j] }
  }

// The range includes both `from` and `to`, and cuts short a month that it covers only part of.
pub fn Periods.new(from: Date, to: Date, step: Step) -> Periods {
  require from.day_number() <= to.day_number()
  claim result.dates.first() == from.day_number() - 1 and result.dates.last() == to.day_number()

  var dates: List<Day> = [from.day_number() - 1]
  for day in from.day_number()..to.day_number() {
    if ends_period(Date.from_day_number(day), step) { dates.push(day) }
  }

  dates.push(to.day_number())
  Periods { dates }
}

fn ends_period(date: Date, step: Step) -> Bool {
  match step {
    :day => true
    :month => date.day == time.days_in_month(date.year, date.month)
    :range => false
  }
}

// The first and last date of each period.
pub fn Periods.spans(self) -> List<(Date, Date)> {
  List.filled_by(@dates.size - 1, at => {
    (Date.from_day_number(@dates[at] + 1), Date.from_day_number(@dates[at + 1]))
  })
}

// The number of days in the whole range.
pub fn Periods.days(self) -> Int { @dates[@dates.size - 1] - @dates[0] }
