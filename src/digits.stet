// Turns many numbers into decimal digits at once.
import cpu/simd512

// A number of at most eight digits.
pub type Short = u32 where it < 100_000_000
pub type DigitCount = u8 where 1 <= it <= 8

// `text` has eight digits for each number, with leading zeros that `counts` leaves out.
pub type Digits {
  halves: List<u16> = [],
  pairs: List<u16> = [],
  pub readonly text: List<u8> = [],
  pub readonly counts: List<DigitCount> = [],
}

pub fn Digits.new() -> Digits { Digits {} }

pub fn Digits.set(edit self, numbers: [Short]) {
  size = numbers.size
  @halves.grow_to(2 * size, 0)
  @pairs.grow_to(4 * size, 0)
  @text.grow_to(8 * size + 8, 0)
  @counts.grow_to(size, 1)
  convert(
    numbers,
    edit @halves[..2 * size],
    edit @pairs[..4 * size],
    edit @text[..8 * size],
    edit @counts[..size],
  )
}

const powers_of_ten: [u32; 7] = [10, 100, 1000, 10_000, 100_000, 1_000_000, 10_000_000]

// Each loop halves the numbers of the one before, so that it can use narrower lanes.
simd fn convert(
  numbers: [Short],
  edit halves: [u16],
  edit pairs: [u16],
  edit text: [u8],
  edit counts: [DigitCount],
) {
  require halves.size == 2 * numbers.size, pairs.size == 4 * numbers.size
  require text.size == 8 * numbers.size, counts.size == numbers.size

  simd512.enable()

  for at, number in numbers {
    halves[2 * at] = u16(number / 10_000)
    halves[2 * at + 1] = u16(number % 10_000)
    var count = u32(1)
    for power in powers_of_ten { count += u32(number >= power) }
    counts[at] = u8(count)
  }

  for at, half in halves {
    pairs[2 * at] = half / 100
    pairs[2 * at + 1] = half % 100
  }

  for at, pair in pairs {
    text.store_le16(2 * at, (pair / 10) | ((pair % 10) << 8) | 0x3030)
  }
}
