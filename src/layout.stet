// Where the lines and cells of a text without quotes are. Only claims use this module.
import masks

// Lines end at line feeds, and cells at commas too.
pub type Level = line | cell

pub spec fn is_break(byte: u8, level: Level) -> Bool {
  byte == '\n' or (level is :cell and byte == ',')
}

// The first break from `from` on, or the text's size if there's none.
pub spec fn next_break(text: [u8], level: Level, from: Int) -> Int {
  claim min(from, text.size) <= result and 0 <= result <= text.size
  claim result == text.size or is_break(text[result], level)
  claim every at in max(from, 0)..result { not is_break(text[at], level) }
  decreases text.size - from

  if from >= text.size { return text.size }
  if from >= 0 and is_break(text[from], level) { from } else { next_break(text, level, from + 1) }
}

// Where line or cell number n starts, counting from the one at `from`.
pub spec fn start_of(text: [u8], level: Level, from: Int, n: Int) -> Int {
  claim if from >= 0 { result >= 0 }
  decreases n

  if n <= 0 {
    from
  } else {
    next_break(text, level, start_of(text, level, from, n - 1)) + 1
  }
}

pub spec fn end_of(text: [u8], level: Level, from: Int, n: Int) -> Int {
  next_break(text, level, start_of(text, level, from, n))
}

pub spec fn line_start(text: [u8], row: Int) -> Int { start_of(text, :line, 0, row) }

pub spec fn line_end(text: [u8], row: Int) -> Int { end_of(text, :line, 0, row) }

pub proof fn starts_rise(text: [u8], level: Level, from: Int, n: Int, later: Int) {
  require 0 <= from <= text.size, n <= later
  claim start_of(text, level, from, n) <= start_of(text, level, from, later) <= text.size + 1
}

pub spec fn cell_start(text: [u8], row: Int, column: Int) -> Int {
  start_of(text, :cell, line_start(text, row), column)
}

pub spec fn cell_end(text: [u8], row: Int, column: Int) -> Int {
  end_of(text, :cell, line_start(text, row), column)
}

// The line has this many cells.
pub spec fn has_cells(text: [u8], row: Int, count: Int) -> Bool {
  count >= 1
    and cell_end(text, row, count - 1) == line_end(text, row) < text.size
    and cell_start(text, row, count - 1) <= line_end(text, row)
}

// 1 if there's a CR LF whose line feed is at `at`, and otherwise 0.
pub spec fn returns_at(text: [u8], at: Int) -> Int {
  Int(0 < at < text.size and text[at] == '\n' and text[at - 1] == '\r')
}

// A cell's text, without the CR that may end its line.
pub spec fn cell_at(text: [u8], row: Int, column: Int) -> [u8] {
  start = cell_start(text, row, column)
  end = cell_end(text, row, column) - returns_at(text, cell_end(text, row, column))
  if start <= end { text[start..end] } else { [] }
}

// The byte isn't a quote, a zero or a stray CR.
pub spec fn is_plain_at(text: [u8], at: Int) -> Bool {
  0 <= at < text.size
    and text[at] != '"'
    and text[at] != 0
    and (text[at] != '\r' or (at + 1 < text.size and text[at + 1] == '\n'))
}

// The first `size` bytes are UTF-8, and CSV has nothing more to say of them than this module does.
pub spec fn is_plain(text: [u8], size: Int) -> Bool {
  0 <= size <= text.size
    and is_utf8(text[..size])
    and (every at in 0..size { is_plain_at(text[..size], at) })
}

// Each of the first lines ends with this many CRs.
pub spec fn has_returns(text: [u8], rows: Int, cr_size: Int) -> Bool {
  every row in 0..rows { returns_at(text, line_end(text, row)) == cr_size }
}

// If each CR is before a line feed, then counting them shows whether no line has one, or all do.
pub proof fn counting_returns(text: [u8], rows: Int) {
  spec size = line_start(text, rows)

  require rows >= 0, size <= text.size
  require every at in 0..size {
    if text[at] == '\r' { at + 1 < size and text[at + 1] == '\n' }
  }

  spec cr_count = text[..size].count(byte => byte == '\r')
  claim cr_count <= rows
  claim if cr_count == 0 { has_returns(text, rows, 0) }
  claim if cr_count == rows { has_returns(text, rows, 1) }

  decreases rows

  if rows > 0 {
    start = line_start(text, rows - 1)
    end = line_end(text, rows - 1)
    counting_returns(text, rows - 1)
    own = returns_at(text, end)
    prove text[start..end - own].count(byte => byte == '\r') == 0
  }
}

// Every cell but a line's last ends at a comma in that line.
pub proof fn cell_is_in_line(text: [u8], row: Int, column: Int, count: Int) {
  require has_cells(text, row, count), 0 <= column < count, line_start(text, row) <= text.size
  claim column == count - 1
    or (cell_end(text, row, column) < line_end(text, row)
      and text[cell_end(text, row, column)] == ',')

  start = line_start(text, row)
  starts_rise(text, :cell, start, 0, column)
  if column < count - 1 { starts_rise(text, :cell, start, column + 1, count - 1) }
}

// Counting on from a later line or cell gives the same places.
pub proof fn counting_on(text: [u8], level: Level, from: Int, skipped: Int, n: Int) {
  require skipped >= 0, n >= 0
  claim start_of(text, level, start_of(text, level, from, skipped), n)
    == start_of(text, level, from, skipped + n)
}

// ## Finding breaks a block at a time
// The first `count` of `ends` are the text's first breaks.
pub spec fn lists_breaks(text: [u8], level: Level, ends: [u16], count: Int) -> Bool {
  count <= ends.size and (every n in 0..count { ends[n] == end_of(text, level, 0, n) < text.size })
}

// There are `count` breaks before `at`.
pub spec fn has_breaks_before(text: [u8], level: Level, at: Int, count: Int) -> Bool {
  count >= 0 and start_of(text, level, 0, count) <= at <= end_of(text, level, 0, count)
}

// The mask has the breaks of the 64 bytes at `at`, except those among the text's first `count`.
pub spec fn is_mask(text: [u8], level: Level, at: Int, count: Int, mask: u64) -> Bool {
  start = start_of(text, level, 0, count)
  0 <= at
    and at + 64 <= text.size
    and count >= 0
    and start <= at + 64
    and at <= end_of(text, level, 0, count)
    and (every k in 0..64 {
      has_bit(mask, k) == (at + k >= start and is_break(text[at + k], level))
    })
}

// A mask's first bit is the next break, and if it has none, the block is done.
pub proof fn take_break(text: [u8], level: Level, at: Int, count: Int, mask: u64) {
  require is_mask(text, level, at, count, mask)

  spec rest = masks.clear_first_set_bit(mask)
  claim if mask == 0 {
    mask.count_ones() == 0 and rest == 0 and has_breaks_before(text, level, at + 64, count)
  } else {
    end_of(text, level, 0, count) == at + masks.first_set_bit(mask) < text.size
      and is_mask(text, level, at, count + 1, rest)
      and rest.count_ones() == mask.count_ones() - 1
  }

  end = end_of(text, level, 0, count)
  prove if end < at + 64 { has_bit(mask, end - at) }
  one_bit_fewer(mask)
}

proof fn one_bit_fewer(mask: u64) {
  claim masks.clear_first_set_bit(mask).count_ones() == max(mask.count_ones() - 1, 0)
  claim (mask == 0) == (mask.count_ones() == 0)
}
