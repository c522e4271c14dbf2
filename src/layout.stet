// Where the lines and cells of a text without quotes are. Only claims use this module.
import masks

// Lines end at line feeds, and cells at commas too.
pub type Unit = line | cell

pub spec fn is_break(byte: u8, unit: Unit) -> Bool {
  byte == '\n' or (unit is :cell and byte == ',')
}

// The first break from `from` on, or the text's size if there's none.
pub spec fn next_break(text: [u8], unit: Unit, from: Int) -> Int {
  claim min(from, text.size) <= result and 0 <= result <= text.size
  claim result == text.size or is_break(text[result], unit)
  claim every at in max(from, 0)..result { not is_break(text[at], unit) }
  decreases text.size - from

  if from >= text.size { return text.size }
  if from >= 0 and is_break(text[from], unit) { from } else { next_break(text, unit, from + 1) }
}

// Where line or cell number n starts, counting from the one at `from`.
pub spec fn start_of(text: [u8], unit: Unit, from: Int, n: Int) -> Int {
  claim if from >= 0 { result >= 0 }
  decreases n

  if n <= 0 {
    from
  } else {
    next_break(text, unit, start_of(text, unit, from, n - 1)) + 1
  }
}

pub spec fn end_of(text: [u8], unit: Unit, from: Int, n: Int) -> Int {
  next_break(text, unit, start_of(text, unit, from, n))
}

pub spec fn line_start(text: [u8], row: Int) -> Int { start_of(text, :line, 0, row) }

pub spec fn line_end(text: [u8], row: Int) -> Int { end_of(text, :line, 0, row) }

pub proof fn starts_rise(text: [u8], unit: Unit, from: Int, n: Int, later: Int) {
  require 0 <= from <= text.size, n <= later
  claim start_of(text, unit, from, n) <= start_of(text, unit, from, later) <= text.size + 1
}

// ## Finding breaks a block at a time
// The first `count` of `ends` are the text's first breaks.
pub spec fn lists_breaks(text: [u8], unit: Unit, ends: [u16], count: Int) -> Bool {
  count <= ends.size and (every n in 0..count { ends[n] == end_of(text, unit, 0, n) < text.size })
}

// There are `count` breaks before `at`.
pub spec fn has_breaks_before(text: [u8], unit: Unit, at: Int, count: Int) -> Bool {
  count >= 0 and start_of(text, unit, 0, count) <= at <= end_of(text, unit, 0, count)
}

// The mask has the breaks of the 64 bytes at `at`, except those among the text's first `count`.
pub spec fn is_mask(text: [u8], unit: Unit, at: Int, count: Int, mask: u64) -> Bool {
  start = start_of(text, unit, 0, count)
  0 <= at
    and at + 64 <= text.size
    and count >= 0
    and start <= at + 64
    and at <= end_of(text, unit, 0, count)
    and (every k in 0..64 {
      has_bit(mask, k) == (at + k >= start and is_break(text[at + k], unit))
    })
}

// A mask's first bit is the next break, and if it has none, the block is done.
pub proof fn take_break(text: [u8], unit: Unit, at: Int, count: Int, mask: u64) {
  require is_mask(text, unit, at, count, mask)

  spec rest = masks.clear_first_set_bit(mask)
  claim if mask == 0 {
    mask.count_ones() == 0 and rest == 0 and has_breaks_before(text, unit, at + 64, count)
  } else {
    end_of(text, unit, 0, count) == at + masks.first_set_bit(mask) < text.size
      and is_mask(text, unit, at, count + 1, rest)
      and rest.count_ones() == mask.count_ones() - 1
  }

  end = end_of(text, unit, 0, count)
  prove if end < at + 64 { has_bit(mask, end - at) }
  one_bit_fewer(mask)
}

proof fn one_bit_fewer(mask: u64) {
  claim masks.clear_first_set_bit(mask).count_ones() == max(mask.count_ones() - 1, 0)
  claim (mask == 0) == (mask.count_ones() == 0)
}
