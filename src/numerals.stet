// Checks the digits of a batch's dates and premiums, and turns them into numbers. Each step is a
// loop of its own over the whole batch, so that it can use the narrowest lanes.
import time { Date }
import cpu/simd512
import ./batch { Batch, capacity }

// Each byte is a character of the book with '0' taken from it, so a digit if it's below 10.
// `dates` has YYYYMMDD for each row's effective date and then its expiry date, and `premiums` has
// eight digits for each row.
pub type Numerals {
  pub dates: [u8; 16 * capacity] = [0; 16 * capacity],
  pub premiums: [u8; 8 * capacity] = [0; 8 * capacity],
  date_pairs: [u8; 8 * capacity] = [0; 8 * capacity],
  premium_pairs: [u8; 4 * capacity] = [0; 4 * capacity],
  years: [u16; 2 * capacity] = [0; 2 * capacity],
  extra_days: [u16; 2 * capacity] = [0; 2 * capacity],
}

pub fn Numerals.new() -> Numerals { Numerals {} }

pub type RowCount = Int where 0 <= it <= capacity

// The number that the two, four or eight digits at `at` make.
spec fn two_digits(digits: [u8], at: Int) -> Int {
  if 0 <= at and at + 2 <= digits.size { 10 * digits[at] + digits[at + 1] } else { 0 }
}

spec fn four_digits(digits: [u8], at: Int) -> Int {
  100 * two_digits(digits, at) + two_digits(digits, at + 2)
}

pub spec fn eight_digits(digits: [u8], at: Int) -> Int {
  10_000 * four_digits(digits, at) + four_digits(digits, at + 4)
}

pub spec fn has_digits(digits: [u8], from: Int, to: Int) -> Bool {
  0 <= from and to <= digits.size and (every at in from..to { digits[at] < 10 })
}

// The date that the eight digits at `at` make, if it's a real one.
pub spec fn date_at(digits: [u8], at: Int) -> Date? {
  (year, month, day) =
    (four_digits(digits, at), two_digits(digits, at + 4), two_digits(digits, at + 6))
  if 0 <= year <= 9999 and 1 <= month <= 12 and 1 <= day <= time.month_length(year, month) {
    Date { year, month, day }
  } else {
    none
  }
}

// The text has the shape of a date, and the eight digits at `at` were taken from it.
pub spec fn is_copy_of(date: [u8], digits: [u8], at: Int) -> Bool {
  date.size == 10
    and date[4] == '-'
    and date[7] == '-'
    and 0 <= at
    and at + 8 <= digits.size
    and (every k in 0..8 { digits[at + k] == date[k + Int(k >= 4) + Int(k >= 6)] ^ '0' })
}

pub proof fn copy_is_same_date(date: [u8], digits: [u8], at: Int) {
  require is_copy_of(date, digits, at), has_digits(digits, at, at + 8)
  claim time.parsed_date(date) == date_at(digits, at)

  prove every k in 0..8 { digits[at + k] == date[k + Int(k >= 4) + Int(k >= 6)] - '0' }
}

// The row has two real dates, in order.
pub spec fn has_term(dates: [u8], row: Int) -> Bool {
  date_at(dates, 16 * row) is some(effective)
    and date_at(dates, 16 * row + 8) is some(expiry)
    and time.epoch_day(effective) < time.epoch_day(expiry)
}

// The batch's row has the dates that these digits make.
pub spec fn is_term_read(dates: [u8], row: Int, batch: Batch) -> Bool {
  0 <= row < capacity
    and date_at(dates, 16 * row) is some(effective)
    and date_at(dates, 16 * row + 8) is some(expiry)
    and batch.effective[row] == time.epoch_day(effective)
    and batch.terms[row] == time.epoch_day(expiry) - time.epoch_day(effective)
}

pub simd fn Numerals.has_valid_premiums(self, rows: RowCount) -> Bool {
  claim never panics
  claim result == has_digits(@premiums, 0, 8 * rows)

  simd512.enable()
  are_digits(@premiums[..8 * rows])
}

pub simd fn Numerals.read_premiums(edit self, edit batch: Batch) {
  claim never panics
  claim if has_digits(@premiums, 0, 8 * batch.size) {
    every row in 0..batch.size { batch.premiums[row] == eight_digits(@premiums, 8 * row) }
  }

  simd512.enable()

  for at in 0..4 * batch.size {
    invariant if has_digits(@premiums, 0, 8 * batch.size) {
      every i in 0..at {
        @premium_pairs[i] == two_digits(@premiums, 2 * i) and @premium_pairs[i] < 100
      }
    }

    @premium_pairs[at] = pair(@premiums.load_le16(2 * at))
  }

  for row in 0..batch.size {
    invariant if has_digits(@premiums, 0, 8 * batch.size) {
      every i in 0..row { batch.premiums[i] == eight_digits(@premiums, 8 * i) }
    }

    batch.premiums[row] = join_pairs(@premium_pairs.load_le32(4 * row))
  }
}

// The number that four pairs of digits make, each in a byte.
inline fn join_pairs(pairs: u32) -> u32 {
  claim never panics
  claim result
    == 1_000_000 * (pairs % 256)
      + 10_000 * (pairs / 256 % 256)
      + 100 * (pairs / 65_536 % 256)
      + pairs / 16_777_216

  halves = (pairs & 0x00ff_00ff) * 100 + ((pairs >> 8) & 0x00ff_00ff)
  (halves & 0xffff) * 10_000 + (halves >> 16)
}

// These two are by month. A year that starts in March has its leap day last.
const month_sizes: [u8; 16] = [0, 31, 28, 31, 30, 31, 30, 31, 31, 30, 31, 30, 31, 0, 0, 0]

const days_from_march: [u16; 16] = [
  0, 306, 337, 0, 31, 61, 92, 122, 153, 184, 214, 245, 275, 0, 0, 0,
]

// `check_dates` has passed these rows.
pub spec fn Numerals.has_checked(self, rows: RowCount) -> Bool {
  @has_pairs(8 * rows) and (every row in 0..rows { has_term(@dates, row) })
}

spec fn Numerals.has_pairs(self, count: Int) -> Bool {
  count <= 8 * capacity
    and (every at in 0..count {
      @date_pairs[at] == two_digits(@dates, 2 * at) and @date_pairs[at] < 100
    })
}

// Returns true if each row has two real dates, in order.
pub simd fn Numerals.check_dates(edit self, rows: RowCount) -> Bool {
  claim never panics
  claim result
    == (has_digits(@dates, 0, 16 * rows) and (every row in 0..rows { has_term(@dates, row) }))
  claim if result { @has_checked(rows) }

  simd512.enable()

  if not are_digits(@dates[..16 * rows]) { return false }
  for at in 0..8 * rows {
    invariant @has_pairs(at)

    @date_pairs[at] = pair(@dates.load_le16(2 * at))
  }

  var flaws = u16(0)
  for at in 0..2 * rows {
    invariant (flaws == 0) == (every i in 0..at { date_at(@dates, 8 * i) is not none })

    (century, short_year, month, day) = @date(at)
    flaws |= u16(is_flawed(century, short_year, month, day))
  }

  var empty_terms = u32(0)
  for row in 0..rows {
    invariant if flaws == 0 {
      (empty_terms == 0) == (every i in 0..row { has_term(@dates, i) })
    }

    empty_terms |= u32(@is_empty_term(row))
  }

  prove if every row in 0..rows { has_term(@dates, row) } {
    every at in 0..2 * rows { date_at(@dates, 8 * at) is not none }
  } by {
    every_date_is_in_a_row(@dates, rows)
  }

  flaws == 0 and empty_terms == 0
}

proof fn every_date_is_in_a_row(dates: [u8], rows: Int) {
  require every row in 0..rows { has_term(dates, row) }
  claim every at in 0..2 * rows { date_at(dates, 8 * at) is not none }
}

inline fn is_flawed(century: u16, short_year: u16, month: u16, day: u16) -> Bool {
  proved require century < 100, short_year < 100
  claim result
    == not (1 <= month <= 12 and 1 <= day <= time.month_length(100 * century + short_year, month))

  is_leap = ((if short_year == 0 { century } else { short_year }) & 3) == 0
  last_day = u16(month_sizes[Int(month & 15)]) + u16(is_leap & (month == 2))
  (month > 12) | (day == 0) | (day > last_day)
}

// Dates are in the order of their digits.
inline fn Numerals.is_empty_term(self, row: Size) -> Bool {
  proved require row < capacity, @has_pairs(8 * row + 8)
  claim if date_at(@dates, 16 * row) is not none and date_at(@dates, 16 * row + 8) is not none {
    result == not has_term(@dates, row)
  }

  proof if date_at(@dates, 16 * row) is some(effective)
      and date_at(@dates, 16 * row + 8) is some(expiry) {
    time.epoch_day_is_monotonic(effective, expiry)
  }

  @date_pairs.load_be32(8 * row + 4) <= @date_pairs.load_be32(8 * row)
}

// The days from the start of March in the year -400 to 1970-01-01, counting both.
const days_to_1970 = 865_566

pub simd fn Numerals.read_dates(edit self, edit batch: Batch) {
  proved require @has_checked(batch.size)
  claim never panics
  claim every row in 0..batch.size { is_term_read(@dates, row, batch) }
  claim every row in 0..batch.size { batch.days_in_force[row] == batch.terms[row] }

  simd512.enable()

  proof every_date_is_in_a_row(@dates, batch.size)
  for at in 0..2 * batch.size {
    invariant every i in 0..at { @has_day_number(i) }

    (century, short_year, month, day) = @date(at)
    (year, extra_days) = from_march(century, short_year, month, day)
    @years[at] = year
    @extra_days[at] = extra_days
  }

  for row in 0..batch.size {
    batch.set_term(row, @day_number(2 * row), @day_number(2 * row + 1))
  }
}

spec fn Numerals.has_day_number(self, at: Int) -> Bool {
  0 <= at < 2 * capacity
    and date_at(@dates, 8 * at) is some(date)
    and 365 * @years[at] + @extra_days[at] - days_to_1970 == time.epoch_day(date)
    and -719_528 <= time.epoch_day(date) <= 2_932_896
}

// The whole years since the start of March in the year -400, and the days beyond 365 for each.
inline fn from_march(century: u16, short_year: u16, month: u16, day: u16) -> (u16, u16) {
  proved require century < 100, short_year < 100, 1 <= month <= 12
  proved require 1 <= day <= time.month_length(100 * century + short_year, month)
  spec date = Date { year: 100 * century + short_year, month, day }
  claim never panics
  claim 365 * result.0 + result.1 - days_to_1970 == time.epoch_day(date)
  claim -719_528 <= 365 * result.0 + result.1 - days_to_1970 <= 2_932_896

  year = century * 100 + short_year + (if month <= 2 { 399 } else { 400 })
  leap_days = year / 4 - year / 100 + year / 400
  (year, leap_days + days_from_march[Int(month & 15)] + day)
}

inline fn Numerals.date(self, at: Size) -> (u16, u16, u16, u16) {
  proved require at < 2 * capacity
  claim result.0 == @date_pairs[4 * at] and result.1 == @date_pairs[4 * at + 1]
  claim result.2 == @date_pairs[4 * at + 2] and result.3 == @date_pairs[4 * at + 3]

  year = @date_pairs.load_le16(4 * at)
  rest = @date_pairs.load_le16(4 * at + 2)
  (year & 0xff, year >> 8, rest & 0xff, rest >> 8)
}

inline fn Numerals.day_number(self, at: Size) -> i32 {
  i32(@years[at]) * 365 + i32(@extra_days[at]) - days_to_1970
}

inline fn are_digits(bytes: [u8]) -> Bool {
  claim result == (every byte in bytes { byte < 10 })

  var largest = u8(0)
  for byte in bytes { largest = max(largest, byte) }
  largest < 10
}

// The number that two digits make. The product has ten times the first plus the second on top.
inline fn pair(digits: u16) -> u8 {
  claim if digits % 256 < 10 and digits / 256 < 10 { result == 10 * (digits % 256) + digits / 256 }

  u8((digits *% (10 * 256 + 1)) >> 8)
}
