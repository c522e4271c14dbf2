// Checks the digits of a batch's dates and premiums, and turns them into numbers. Each step is a
// loop of its own over the whole batch, so that it can use the narrowest lanes.
import cpu/simd512
import ./batch { Batch, capacity }

// Each byte is a character of the book with '0' taken from it, so a digit if it's below 10.
// `dates` has YYYYMMDD for each row's effective date and then its expiry date, and `premiums` has
// eight digits for each row.
pub type Numerals {
  pub dates: [u8; 16 * capacity] = [0; 16 * capacity],
  pub premiums: [u8; 8 * capacity] = [0; 8 * capacity],
  date_pairs: [u8; 8 * capacity] = [0; 8 * capacity],
  premium_pairs: [u8; 4 * capacity] = [0; 4 * capacity],
  years: [u16; 2 * capacity] = [0; 2 * capacity],
  extra_days: [u16; 2 * capacity] = [0; 2 * capacity],
}

pub fn Numerals.new() -> Numerals { Numerals {} }

pub type RowCount = Int where 0 <= it <= capacity

pub simd fn Numerals.has_valid_premiums(self, rows: RowCount) -> Bool {
  simd512.enable()
  are_digits(@premiums[..8 * rows])
}

pub simd fn Numerals.read_premiums(edit self, edit batch: Batch) {
  simd512.enable()

  for at in 0..4 * batch.size { @premium_pairs[at] = pair(@premiums.load_le16(2 * at)) }
  for row in 0..batch.size {
    pairs = @premium_pairs.load_le32(4 * row)
    halves = (pairs & 0x00ff_00ff) * 100 + ((pairs >> 8) & 0x00ff_00ff)
    batch.premiums[row] = (halves & 0xffff) * 10_000 + (halves >> 16)
  }
}

// These two are by month. A year that starts in March has its leap day last.
const month_sizes: [u8; 16] = [0, 31, 28, 31, 30, 31, 30, 31, 31, 30, 31, 30, 31, 0, 0, 0]

const days_from_march: [u16; 16] = [
  0, 306, 337, 0, 31, 61, 92, 122, 153, 184, 214, 245, 275, 0, 0, 0,
]

// Returns true if each row has two real dates, in order. This has to come before `read_dates`.
pub simd fn Numerals.check_dates(edit self, rows: RowCount) -> Bool {
  simd512.enable()

  if not are_digits(@dates[..16 * rows]) { return false }
  for at in 0..8 * rows { @date_pairs[at] = pair(@dates.load_le16(2 * at)) }

  var flaws = u16(0)
  for at in 0..2 * rows {
    (century, short_year, month, day) = @date(at)
    is_leap = ((if short_year == 0 { century } else { short_year }) & 3) == 0
    last_day = u16(month_sizes[Int(month & 15)]) + u16(is_leap & (month == 2))
    flaws |= u16((month > 12) | (day == 0) | (day > last_day))
  }

  var empty_terms = u32(0)
  for row in 0..rows {
    empty_terms |= u32(@date_pairs.load_be32(8 * row + 4) <= @date_pairs.load_be32(8 * row))
  }

  flaws == 0 and empty_terms == 0
}

// The days from the start of March in the year -400 to 1970-01-01, counting both.
const days_to_1970 = 865_566

pub simd fn Numerals.read_dates(edit self, edit batch: Batch) {
  simd512.enable()

  for at in 0..2 * batch.size {
    (century, short_year, month, day) = @date(at)
    year = century * 100 + short_year + (if month <= 2 { 399 } else { 400 })
    leap_days = year / 4 - year / 100 + year / 400
    @years[at] = year
    @extra_days[at] = leap_days + days_from_march[Int(month & 15)] + day
  }

  for row in 0..batch.size {
    effective = @day_number(2 * row)
    batch.effective[row] = effective
    batch.terms[row] = @day_number(2 * row + 1) - effective
  }
}

inline fn Numerals.date(self, at: Size) -> (u16, u16, u16, u16) {
  year = @date_pairs.load_le16(4 * at)
  rest = @date_pairs.load_le16(4 * at + 2)
  (year & 0xff, year >> 8, rest & 0xff, rest >> 8)
}

inline fn Numerals.day_number(self, at: Size) -> i32 {
  i32(@years[at]) * 365 + i32(@extra_days[at]) - days_to_1970
}

inline fn are_digits(bytes: [u8]) -> Bool {
  var largest = u8(0)
  for byte in bytes { largest = max(largest, byte) }
  largest < 10
}

// The number that two digits make. The product has ten times the first plus the second on top.
inline fn pair(digits: u16) -> u8 { u8((digits *% (10 * 256 + 1)) >> 8) }
