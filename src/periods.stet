// Cuts a range of as-of dates into the periods that a report has rows for.
import time { Date }
import ./policy { Day }

// How long a period is. With `range`, the whole range is one period.
pub type Step = day | month | range

// The dates on which a report takes a balance: the day before its range, and then the last day of
// each period.
pub type Periods { pub readonly dates: List<Day> }
  claim @dates.size >= 2
  claim every j in 0..@dates.size {
    every i in 0..j { @dates[i] < @dates[j] }
  }

// The range includes both `from` and `to`, and cuts short a month that it covers only part of.
pub fn Periods.new(from: Date, to: Date, step: Step) -> Periods {
  require from.day_number() <= to.day_number()
  claim result.dates.first() == from.day_number() - 1 and result.dates.last() == to.day_number()

  // Within the range, a period ends just where the next day starts one.
  claim every day in from.day_number()..to.day_number() {
    result.dates.has(day) == starts_period(Date.from_day_number(day + 1), step)
  }

  var dates: List<Day> = [from.day_number() - 1]
  for day in from.day_number()..to.day_number() {
    proof month_ends_before_the_first(day)
    if ends_period(Date.from_day_number(day), step) { dates.push(day) }
  }

  dates.push(to.day_number())
  Periods { dates }
}

fn ends_period(date: Date, step: Step) -> Bool {
  match step {
    :day => true
    :month => date.day == time.days_in_month(date.year, date.month)
    :range => false
  }
}

spec fn starts_period(date: Date, step: Step) -> Bool {
  step is :day or (step is :month and date.day == 1)
}

proof fn month_ends_before_the_first(day: Day) {
  require -719_528 <= day < 2_932_896
  claim ends_period(Date.from_day_number(day), :month) == (Date.from_day_number(day + 1).day == 1)

  date = Date.from_day_number(day)
  next = if date.day < time.days_in_month(date.year, date.month) {
    Date { ..date, day: date.day + 1 }
  } else if date.month < 12 {
    Date { ..date, month: date.month + 1, day: 1 }
  } else {
    Date { year: date.year + 1, month: 1, day: 1 }
  }

  time.day_number_matches_epoch_day(next)

  // The calendar's next date has the next number, and no other date does.
  prove next.day_number() == day + 1
}

// The first and last date of each period.
pub fn Periods.spans(self) -> List<(Date, Date)> {
  claim result.size == @dates.size - 1
  claim every at, span in result {
    span.0.day_number() == @dates[at] + 1 and span.1.day_number() == @dates[at + 1]
  }

  List.filled_by(@dates.size - 1, at => {
    (Date.from_day_number(@dates[at] + 1), Date.from_day_number(@dates[at + 1]))
  })
}

// The days after `opening`, through `closing`.
pub data Range { opening: Day, closing: Day } where opening < closing

pub fn Range.days(self) -> Int { @closing - @opening }

// The days of all of the periods together.
pub fn Periods.range(self) -> Range {
  Range { opening: @dates[0], closing: @dates[@dates.size - 1] }
}
