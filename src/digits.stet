// Turns many numbers into decimal digits at once.
import cpu/simd512

// A number of at most eight digits.
pub type Short = u32 where it < 100_000_000
pub type DigitCount = u8 where 1 <= it <= 8

// `text` has eight digits for each number, with leading zeros that `counts` leaves out.
pub type Digits {
  halves: List<u16> = [],
  pairs: List<u16> = [],
  pub readonly text: List<u8> = [],
  pub readonly counts: List<DigitCount> = [],
}

pub fn Digits.new() -> Digits { Digits {} }

// Entry number `at` is this number in decimal.
pub spec fn Digits.spells(self, at: Int, number: Int) -> Bool {
  0 <= at < @counts.size
    and 8 * at + 16 <= @text.size
    and number >= 0
    and @text[8 * at + 8 - @counts[at]..8 * at + 8] == decimal(number)
}

pub fn Digits.set(edit self, numbers: [Short]) {
  proved require numbers.size <= 1 << 32
  claim never panics
  claim @counts.size >= numbers.size and @text.size >= 8 * numbers.size + 8
  claim every at, number in numbers { @spells(at, number) }

  size = numbers.size
  @halves.grow_to(2 * size, 0)
  @pairs.grow_to(4 * size, 0)
  @text.grow_to(8 * size + 8, 0)
  @counts.grow_to(size, 1)
  convert(
    numbers,
    edit @halves[..2 * size],
    edit @pairs[..4 * size],
    edit @text[..8 * size],
    edit @counts[..size],
  )

  prove every at, number in numbers { @spells(at, number) } by {
    padded_is_decimal(@text[8 * at..8 * at + 8], number)
  }
}

const powers_of_ten: [u32; 7] = [10, 100, 1000, 10_000, 100_000, 1_000_000, 10_000_000]

// Each loop halves the numbers of the one before, so that it can use narrower lanes.
simd fn convert(
  numbers: [Short],
  edit halves: [u16],
  edit pairs: [u16],
  edit text: [u8],
  edit counts: [DigitCount],
) {
  require halves.size == 2 * numbers.size, pairs.size == 4 * numbers.size
  require text.size == 8 * numbers.size, counts.size == numbers.size
  claim never panics
  claim every at, number in numbers { counts[at] == digit_count(number) }
  claim every at, number in numbers { has_padded(text, 8 * at, number) }

  simd512.enable()

  for at, number in numbers {
    invariant every i in 0..at {
      halves[2 * i] == numbers[i] / 10_000 and halves[2 * i + 1] == numbers[i] % 10_000
    }

    halves[2 * at] = u16(number / 10_000)
    halves[2 * at + 1] = u16(number % 10_000)
    var count = u32(1)
    for power in powers_of_ten { count += u32(number >= power) }
    counts[at] = u8(count)
  }

  for at, half in halves {
    invariant every i in 0..at {
      pairs[2 * i] == halves[i] / 100 and pairs[2 * i + 1] == halves[i] % 100
    }

    pairs[2 * at] = half / 100
    pairs[2 * at + 1] = half % 100
  }

  for at, pair in pairs {
    invariant every i in 0..at { has_pair(text, 2 * i, pairs[i]) }

    text.store_le16(2 * at, two_digits(pair))
  }
}

inline fn two_digits(pair: u16) -> u16 {
  proved require pair < 100
  claim result == '0' + pair / 10 + 256 * ('0' + pair % 10)

  (pair / 10) | ((pair % 10) << 8) | 0x3030
}

// These three say that the text has a number's two, four or eight digits at `at`.
spec fn has_pair(text: [u8], at: Int, pair: Int) -> Bool {
  0 <= at and at + 2 <= text.size and text[at] == 48 + pair / 10 and text[at + 1] == 48 + pair % 10
}

spec fn has_half(text: [u8], at: Int, half: Int) -> Bool {
  has_pair(text, at, half / 100) and has_pair(text, at + 2, half % 100)
}

spec fn has_padded(text: [u8], at: Int, number: Int) -> Bool {
  has_half(text, at, number / 10_000) and has_half(text, at + 4, number % 10_000)
}

spec fn digit_count(number: Int) -> Int {
  1
    + Int(number >= 10)
    + Int(number >= 100)
    + Int(number >= 1000)
    + Int(number >= 10_000)
    + Int(number >= 100_000)
    + Int(number >= 1_000_000)
    + Int(number >= 10_000_000)
}

proof fn padded_is_decimal(text: [u8], number: Short) {
  require text.size == 8, has_padded(text, 0, number)
  claim text[8 - digit_count(number)..] == decimal(number) by { unfold decimal(number) 8 }
}
