// Reads rows with vector instructions, as long as they're valid and have no quotes. Any others are
// left to rows.stet, which also says what's wrong with them.
part proofs/scan

import masks
import cpu/simd512
import ./batch { Batch, Span, Wanted, capacity, padding }
import ./layout
import ./numerals { Numerals }
import ./rows { Columns }

// A batch is taken from at most this much text, so that a position in it fits in a u16.
const window = 1 << 15

const date_size = 10

const usual_columns = Columns { count: 5, id: 0, portfolio: 1, premium: 2, effective: 3, expiry: 4 }

// What follows the premium in a usual row, and where its digits are.
const usual_tail: [u8; 32] = [
  ',', '0', '0', '0', '0', '-', '0', '0', '-', '0', '0', ',', '0', '0', '0', '0', '-', '0', '0',
  '-', '0', '0', 0, 0, 0, 0, 0, 0, 0, 0, 0, 0,
]

const tail_digits: [u8; 16] = [1, 2, 3, 4, 6, 7, 9, 10, 12, 13, 14, 15, 17, 18, 20, 21]
const tail_marks = u32(1 << 0 | 1 << 5 | 1 << 8 | 1 << 11 | 1 << 16 | 1 << 19)

pub type Scanner {
  line_ends: [u16; capacity + 3] = [0; capacity + 3],
  cell_ends: List<u16> = [],
  cancelled_cells: [Span; capacity] = [Span { start: 0, size: 0 }; capacity],
  numerals: Numerals = Numerals(),
}

pub fn Scanner.new() -> Scanner { Scanner {} }

// Fills the batch from the first lines of the padded `text`, and returns how many bytes they have.
// Returns none if there's no whole line, or one of those lines needs the splitter.
pub fn Scanner.scan(
  edit self,
  text: [u8],
  columns: Columns,
  wanted: Wanted,
  edit batch: Batch,
) -> Size? {
  require text.size >= padding, not text[text.size - padding..].has('\n')

  // It takes only valid rows, leaves none out, and gives each just what its cells say.
  claim if result is some(size) {
    batch.size > 0
      and size == layout.line_start(text, batch.size)
      and layout.is_plain(text, size)
      and (every row in 0..batch.size { is_read(text, row, columns, wanted, batch) })
  }

  (count, is_simple) = find_lines(text, edit @line_ends)
  if count == 0 { return none }
  size = Int(@line_ends[count - 1]) + 1
  cr_size = if is_simple { 0 } else { try returns_per_line(text[..size], count) }
  prove size == layout.line_start(text, count) and text[size - 1] == '\n'
  prove layout.is_plain(text, size) by { cases is_simple }
  prove layout.has_returns(text, count, cr_size) by {
    prove text[..size].count(byte => byte == '\r') == cr_size * count
    layout.counting_returns(text, count)
  }

  batch.size = count
  is_cut = @read_usual(text, cr_size, columns, wanted, edit batch)
    or @read_any(text, size, cr_size, columns, wanted, edit batch)
  if not (is_cut and @numerals.check_dates(count)) { return none }
  prove every row in 0..count {
    is_gathered(text, row, columns, wanted, batch, @numerals.dates)
  }

  prove every row in 0..count { has_cancelled_cell(text, row, columns, @cancelled_cells) }

  // Even to be checked, a cancellation date needs its row's other two.
  has_cancellations = columns.cancelled is not none
  if wanted is not :nothing or has_cancellations { @numerals.read_dates(edit batch) }
  if has_cancellations and not read_cancellations(text, @cancelled_cells, edit batch) {
    return none
  }

  prove every row in 0..count { is_read(text, row, columns, wanted, batch) } by {
    prove is_gathered(text, row, columns, wanted, batch, @numerals.dates)
    prove numerals.has_term(@numerals.dates, row)
    prove (wanted is :nothing and not has_cancellations)
      or (numerals.is_term_read(@numerals.dates, row, batch)
        and is_end_read(cancelled_at(text, row, columns), row, batch))
    numerals.copy_is_same_date(
      layout.cell_at(text, row, columns.effective),
      @numerals.dates,
      16 * row,
    )
    numerals.copy_is_same_date(
      layout.cell_at(text, row, columns.expiry),
      @numerals.dates,
      16 * row + 8,
    )
  }

  size
}

// The line is a valid row, and the batch has what's wanted of it.
spec fn is_read(text: [u8], row: Int, columns: Columns, wanted: Wanted, batch: Batch) -> Bool {
  found = rows.policy_of(
    layout.cell_at(text, row, columns.premium),
    layout.cell_at(text, row, columns.effective),
    layout.cell_at(text, row, columns.expiry),
    cancelled_at(text, row, columns),
  )

  is_cut(text, row, columns, wanted, batch)
    and found is some(policy)
    and (wanted is :nothing or batch.has(row, policy))
}

// All that's left is to check the row's dates and convert them.
spec fn is_gathered(
  text: [u8],
  row: Int,
  columns: Columns,
  wanted: Wanted,
  batch: Batch,
  dates: [u8],
) -> Bool {
  is_cut(text, row, columns, wanted, batch)
    and has_dates(text, row, columns, dates)
    and layout.cell_at(text, row, columns.premium).parse_digits(10) is some(premium)
    and premium >= 0
    and (wanted is :nothing or premium == batch.premiums[row])
}

// Finds the line feeds of up to a batch of lines, and returns their number. It also returns true if
// they surely have only ASCII, with no quotes, carriage returns or zeros.
simd fn find_lines(text: [u8], edit ends: [u16; capacity + 3]) -> (Size, Bool) {
  require text.size >= padding
  claim result.0 <= capacity and layout.lists_breaks(text, :line, ends, result.0)
  claim layout.line_start(text, result.0) <= text.size
  claim if result.1 {
    every at in 0..layout.line_start(text, result.0) { is_ordinary(text[at]) }
  }

  simd512.enable()

  var count: Size = 0, at: Size = 0, unusual = u64(0)
  while at < min(text.size - padding, window) and count < capacity {
    invariant at <= text.size and layout.has_breaks_before(text, :line, at, count)
    invariant layout.lists_breaks(text, :line, ends, count)
    invariant if unusual == 0 {
      every i in 0..at { is_ordinary(text[i]) }
    }

    block = text[at..at + 64]
    var feeds = masks.bitmask_x64(k => block[k] == '\n')
    unusual |= masks.bitmask_x64(
      k => (block[k] == '"') | (block[k] == '\r') | (block[k] == 0) | (block[k] >= 128)
    )

    prove if unusual == 0 {
      every i in at..at + 64 { is_ordinary(text[i]) }
    }

    found = feeds.count_ones()
    spec second = masks.clear_first_set_bit(feeds)
    spec third = masks.clear_first_set_bit(second)
    proof layout.take_break(text, :line, at, count, feeds)
    proof if found > 0 { layout.take_break(text, :line, at, count + 1, second) }
    proof if found > 1 { layout.take_break(text, :line, at, count + 2, third) }
    proof if found > 2 {
      layout.take_break(text, :line, at, count + 3, masks.clear_first_set_bit(third))
    }

    ends[count] = u16(at + masks.first_set_bit(feeds))
    feeds = masks.clear_first_set_bit(feeds)
    ends[count + 1] = u16(at + masks.first_set_bit(feeds))
    if found > 2 {
      // A row has at least 25 bytes, so no more than three end in a block.
      if found > 3 { break }
      ends[count + 2] = u16(at + masks.first_set_bit(masks.clear_first_set_bit(feeds)))
    }

    count += found
    at += 64
  }

  (min(count, capacity), unusual == 0)
}

spec fn is_ordinary(byte: u8) -> Bool { 0 < byte < 128 and byte != '"' and byte != '\r' }

// Returns 1 if all of the lines end in CR LF, and 0 if none does. Otherwise, or if they have a
// quote, a zero, a stray CR or bytes that aren't UTF-8, it returns none.
simd fn returns_per_line(lines: [u8], count: Size) -> Size? {
  require 1 <= lines.size <= window
  claim if result is some(cr_size) {
    cr_size <= 1
      and lines.count(byte => byte == '\r') == cr_size * count + Int(lines[lines.size - 1] == '\r')
      and lines.utf8() is not none
      and (every at in 0..lines.size - 1 { layout.is_plain_at(lines, at) })
  }

  simd512.enable()

  var cr_count = u16(0), flaws = u8(0)
  for at in 0..lines.size - 1 {
    invariant if flaws == 0 {
      every i in 0..at { layout.is_plain_at(lines, i) }
    }

    cr_count += u16(lines[at] == '\r')
    flaws |= u8(
      (lines[at] == '"') | (lines[at] == 0) | ((lines[at] == '\r') & (lines[at + 1] != '\n'))
    )
  }

  if flaws != 0 or lines.utf8() is none { return none }
  if cr_count == 0 { 0 } else if cr_count == count { 1 } else { none }
}

// Like `read_any`, but quicker, for rows of the most common shape: the five columns in their usual
// order, with a premium of up to eight digits that ends in the row's first 64 bytes.
simd fn Scanner.read_usual(
  edit self,
  text: [u8],
  cr_size: Size,
  columns: Columns,
  wanted: Wanted,
  edit batch: Batch,
) -> Bool {
  proved require layout.lists_breaks(text, :line, @line_ends, batch.size)
  proved require layout.has_returns(text, batch.size, cr_size)
  claim if result { columns == usual_columns }
  claim every row in 0..batch.size {
    if result and numerals.has_digits(@numerals.dates, 16 * row, 16 * row + 16) {
      is_gathered(text, row, columns, wanted, batch, @numerals.dates)
    }
  }

  simd512.enable()

  if columns != usual_columns { return false }

  // Each case gets a copy of the loop, which then has no need to ask.
  is_cut = match wanted {
    :ids => @cut_usual(text, cr_size, :ids, edit batch)
    :portfolios => @cut_usual(text, cr_size, :portfolios, edit batch)
    :policies => @cut_usual(text, cr_size, :policies, edit batch)
    :nothing => @cut_usual(text, cr_size, :nothing, edit batch)
  }

  if not (is_cut and @numerals.has_valid_premiums(batch.size)) { return false }
  if wanted is not :nothing { @numerals.read_premiums(edit batch) }
  prove every row in 0..batch.size {
    if numerals.has_digits(@numerals.dates, 16 * row, 16 * row + 16) {
      is_gathered(text, row, columns, wanted, batch, @numerals.dates)
    }
  } by {
    usual_row_is_cut(text, row, cr_size, @numerals.dates)
    usual_premium_is_read(text, row, cr_size, @numerals.premiums)
  }

  true
}

// Finds only a row's first three commas. The rest must be two dates, which fixes the fourth.
inline fn Scanner.cut_usual(
  edit self,
  text: [u8],
  cr_size: Size,
  wanted: Wanted,
  edit batch: Batch,
) -> Bool {
  proved require layout.lists_breaks(text, :line, @line_ends, batch.size)
  claim if result {
    every row in 0..batch.size {
      is_usual(text, row, cr_size)
        and has_marks(text, tail_start(text, row, cr_size))
        and has_usual_premium(text, row, cr_size, @numerals.premiums)
        and has_usual_dates(text, row, cr_size, @numerals.dates)
        and has_usual_label(text, row, wanted, batch)
    }
  }

  tail_size = 2 * (1 + date_size) + cr_size
  var start: Size = 0, differences = [u8(0); 32]
  for row in 0..batch.size {
    invariant start == layout.line_start(text, row)
    invariant every i in 0..row { is_usual(text, i, cr_size) }
    invariant every i in 0..row { has_usual_premium(text, i, cr_size, @numerals.premiums) }
    invariant every i in 0..row { has_usual_dates(text, i, cr_size, @numerals.dates) }
    invariant every i in 0..row { has_usual_label(text, i, wanted, batch) }
    invariant if are_marks_clear(differences) {
      every i in 0..row { has_marks(text, tail_start(text, i, cr_size)) }
    }

    line = text[start..start + 96]
    var commas = masks.bitmask_x64(k => line[k] == ',')
    id_end = masks.first_set_bit(commas)
    commas = masks.clear_first_set_bit(commas)
    name_end = masks.first_set_bit(commas)
    commas = masks.clear_first_set_bit(commas)
    premium_end = masks.first_set_bit(commas)

    end = Int(@line_ends[row])
    zeros = name_end + 9 - premium_end
    if start + premium_end + tail_size != end or not (0 <= zeros < 8) { return false }

    proof commas_end_cells(text, row, start + id_end, start + name_end, start + premium_end)

    copy_premium(line[name_end + 1..], zeros, edit @numerals.premiums[8 * row..])

    var tail = [u8(0); 32]
    for k in 0..32 { tail[k] = line[premium_end + k] ^ usual_tail[k] }
    spec earlier = differences
    for k in 0..32 { differences[k] |= tail[k] }
    for k in 0..16 { @numerals.dates[16 * row + k] = tail[Int(tail_digits[k])] }
    prove if are_marks_clear(differences) {
      are_marks_clear(earlier) and has_marks(text, start + premium_end)
    }

    match wanted {
      :ids => batch.labels[row] = Span { start, size: id_end }
      :portfolios => batch.labels[row] = Span {
        start: start + id_end + 1,
        size: name_end - id_end - 1,
      }
      :policies => batch.labels[row] = Span { start: 0, size: 0 }
      :nothing => {}
    }

    start = end + 1
  }

  masks.bitmask_x32(k => differences[k] != 0) & tail_marks == 0
}

// Stores the first digits of `text` as eight, with this many zeros before them.
inline fn copy_premium(text: [u8], zeros: Size, edit digits: [u8]) {
  require zeros < 8, text.size >= 8, digits.size >= 8
  claim every k in 0..8 {
    digits[k] == if k < zeros { 0 } else { text[k - zeros] ^ '0' }
  } by {
    cases zeros
  }

  claim every at in 8..digits.size { digits[at] == (old digits)[at] }

  // The shift drops what follows the digits.
  digits.store_le64(0, (text.load_le64(0) ^ 0x3030_3030_3030_3030) <<% (8 * zeros))
}

// Lists the commas and line feeds in the first `size` bytes, and perhaps some after them. Returns
// their number.
simd fn find_cells(text: [u8], size: Size, edit ends: List<u16>) -> Size {
  require size <= window, size + padding <= text.size
  claim layout.lists_breaks(text, :cell, ends, result)

  simd512.enable()

  ends.grow_to(size + padding, 0)
  var count: Size = 0
  var at: Size = 0
  while at < size {
    invariant layout.has_breaks_before(text, :cell, at, count)

    block = text[at..at + 64]
    var found = masks.bitmask_x64(k => (block[k] == ',') | (block[k] == '\n'))
    var next = count
    count += found.count_ones()

    // Storing ten at a time, needed or not, makes this loop's branch easy to predict.
    while next < count {
      invariant layout.lists_breaks(text, :cell, ends, min(next, count))
      invariant layout.is_mask(text, :cell, at, min(next, count), found)
      invariant found.count_ones() == max(count - next, 0)

      edit slots = ends[next..next + 10]
      for k in 0..10 {
        invariant every i in 0..min(k, count - next) {
          slots[i] == layout.end_of(text, :cell, 0, next + i) < text.size
        }

        invariant found.count_ones() == max(count - next - k, 0)

        proof layout.take_break(text, :cell, at, min(next + k, count), found)
        slots[k] = u16(at + masks.first_set_bit(found))
        found = masks.clear_first_set_bit(found)
      }

      next += 10
    }

    proof layout.take_break(text, :cell, at, count, found)
    at += 64
  }

  count
}

// Reads each line's premium and label, gathers its dates, and notes where its `cancelled` cell is.
// Returns false if a cell is wrong.
simd fn Scanner.read_any(
  edit self,
  text: [u8],
  size: Size,
  cr_size: Size,
  columns: Columns,
  wanted: Wanted,
  edit batch: Batch,
) -> Bool {
  proved require layout.lists_breaks(text, :line, @line_ends, batch.size)
  proved require layout.has_returns(text, batch.size, cr_size)
  claim if result {
    every row in 0..batch.size {
      is_cut(text, row, columns, wanted, batch)
        and is_premium_read(text, row, columns, batch)
        and has_dates(text, row, columns, @numerals.dates)
        and has_cancelled_cell(text, row, columns, @cancelled_cells)
    }
  }

  cells = find_cells(text, size, edit @cell_ends)
  if batch.size * columns.count > cells { return false }
  label_column = columns.of_label(wanted)
  var start: Size = 0
  for row in 0..batch.size {
    invariant start == layout.line_start(text, row)
    invariant start == layout.start_of(text, :cell, 0, row * columns.count)
    invariant every i in 0..row { is_cut(text, i, columns, wanted, batch) }
    invariant every i in 0..row { is_premium_read(text, i, columns, batch) }
    invariant every i in 0..row { has_dates(text, i, columns, @numerals.dates) }
    invariant every i in 0..row { has_cancelled_cell(text, i, columns, @cancelled_cells) }

    line_end = @line_ends[row]
    ends = @cell_ends.chunk(row, columns.count)
    if ends[ends.size - 1] != line_end { return false }

    prove every column, end in ends { end == layout.cell_end(text, row, column) < text.size } by {
      layout.counting_on(text, :cell, 0, row * columns.count, column)
    }

    prove layout.has_cells(text, row, columns.count) by {
      layout.starts_rise(text, :cell, start, 0, columns.count - 1)
    }

    prove every column in 0..columns.count { is_cell(text, row, column, start, ends, cr_size) } by {
      layout.cell_is_in_line(text, row, column, columns.count)
    }

    premium = cell(start, ends, cr_size, columns.premium).of(text)
    batch.premiums[row] = premium.parse_digits(10) else return false
    effective = cell(start, ends, cr_size, columns.effective).of(text)
    expiry = cell(start, ends, cr_size, columns.expiry).of(text)
    if not copy_date(effective, edit @numerals.dates[16 * row..]) { return false }
    if not copy_date(expiry, edit @numerals.dates[16 * row + 8..]) { return false }
    batch.labels[row] = if label_column is some(column) {
      cell(start, ends, cr_size, column)
    } else {
      Span { start, size: 0 }
    }

    if columns.cancelled is some(column) {
      @cancelled_cells[row] = cell(start, ends, cr_size, column)
    }

    prove has_dates(text, row, columns, @numerals.dates)
    prove is_cut(text, row, columns, wanted, batch)
    prove has_cancelled_cell(text, row, columns, @cancelled_cells)
    start = Int(line_end) + 1
  }

  true
}

// Cancels each row whose cell has a date. Most have none, so they're read one at a time. Returns
// false if a cell is wrong.
fn read_cancellations(text: [u8], cells: [Span; capacity], edit batch: Batch) -> Bool {
  proved require every row in 0..batch.size { batch.days_in_force[row] == batch.terms[row] }
  claim batch.effective == old batch.effective and batch.terms == old batch.terms
  claim if result {
    every row in 0..batch.size { is_end_read(cells[row].bytes(text), row, batch) }
  }

  for row in 0..batch.size {
    if cells[row].size == 0 { continue }
    policy = batch.policy(row)
    end = rows.read_end(cells[row].of(text), policy.effective, policy.expiry) catch _ {
      return false
    }

    batch.cancel(row, i32(end - policy.effective))
  }

  true
}

// The row's `cancelled` cell is valid, and the batch has the row in force until what it says.
spec fn is_end_read(cancelled: [u8], row: Int, batch: Batch) -> Bool {
  0 <= row < capacity
    and rows.end_of_cover(cancelled, batch.effective[row], batch.effective[row] + batch.terms[row])
      == batch.effective[row] + batch.days_in_force[row]
}

// The row's `cancelled` cell, which is empty if the book has no such column.
spec fn cancelled_at(text: [u8], row: Int, columns: Columns) -> [u8] {
  if columns.cancelled is some(column) { layout.cell_at(text, row, column) } else { [] }
}

spec fn has_cancelled_cell(text: [u8], row: Int, columns: Columns, cells: [Span]) -> Bool {
  0 <= row < cells.size
    and (columns.cancelled is none or cells[row].bytes(text) == cancelled_at(text, row, columns))
}

// The line has a cell for each column, and its label is the one that's wanted.
spec fn is_cut(text: [u8], row: Int, columns: Columns, wanted: Wanted, batch: Batch) -> Bool {
  0 <= row < capacity
    and layout.has_cells(text, row, columns.count)
    and (wanted is :nothing
      or batch.labels[row].bytes(text)
        == if columns.of_label(wanted) is some(column) {
          layout.cell_at(text, row, column)
        } else {
          []
        })
}

spec fn is_premium_read(text: [u8], row: Int, columns: Columns, batch: Batch) -> Bool {
  0 <= row < capacity
    and layout.cell_at(text, row, columns.premium).parse_digits(10) == batch.premiums[row]
}

// The row's dates have been gathered.
spec fn has_dates(text: [u8], row: Int, columns: Columns, dates: [u8]) -> Bool {
  numerals.is_copy_of(layout.cell_at(text, row, columns.effective), dates, 16 * row)
    and numerals.is_copy_of(layout.cell_at(text, row, columns.expiry), dates, 16 * row + 8)
}

spec fn is_cell(
  text: [u8],
  row: Int,
  column: Int,
  line_start: Int,
  ends: [u16],
  cr_size: Int,
) -> Bool {
  0 <= column < ends.size
    and layout.cell_start(text, row, column)
      == (if column == 0 { line_start } else { ends[column - 1] + 1 })
    and layout.cell_end(text, row, column) == ends[column]
    and layout.returns_at(text, ends[column]) == (if column == ends.size - 1 { cr_size } else { 0 })
}

inline fn cell(line_start: Size, ends: [u16], cr_size: Size, column: Size) -> Span {
  start = if column == 0 { line_start } else { Int(ends[column - 1]) + 1 }
  end = Int(ends[column]) - if column == ends.size - 1 { cr_size } else { 0 }
  Span { start, size: end - start }
}

// Stores a date's eight digits. Returns false if it doesn't have the size and the dashes of one.
inline fn copy_date(date: [u8], edit digits: [u8]) -> Bool {
  claim if result { numerals.is_copy_of(date, digits, 0) }
  claim every at in 8..digits.size { digits[at] == (old digits)[at] }

  if date.size != date_size { return false }
  head = date.load_le64(0) ^ 0x2d30_302d_3030_3030
  day = u64(date.load_le16(8) ^ 0x3030)
  digits.store_le64(0, (head & 0xffff_ffff) | ((head >> 8) & 0xffff_0000_0000) | (day << 48))
  head & 0xff00_00ff_0000_0000 == 0
}
