// Reads rows with vector instructions, as long as they're valid and have no quotes. Any others are
// left to rows.stet, which also says what's wrong with them.
import masks
import cpu/simd512
import ./batch { Batch, Label, ShortDay, Span, capacity, padding }
import ./rows { Columns }

// A batch is taken from at most this much text, so that a position in it fits in a u16.
const window = 1 << 15

const date_size = 10

const usual_columns = Columns { count: 5, id: 0, portfolio: 1, premium: 2, effective: 3, expiry: 4 }

// The bytes of some dates: "YYYY", "-MM-" and "DD".
type RawDates { heads: [u64; capacity] = [0; capacity], days: [u16; capacity] = [0; capacity] }

pub type Scanner {
  line_ends: [u16; capacity + 3] = [0; capacity + 3],
  cell_ends: List<u16> = [],
  premiums: [u64; capacity] = [0; capacity],
  effective: RawDates = RawDates {},
  expiry: RawDates = RawDates {},
}

pub fn Scanner.new() -> Scanner { Scanner {} }

// Fills the batch from the first lines of the padded `text`, and returns how many bytes they have.
// Returns none if there's no whole line, or one of those lines needs the CSV reader.
pub fn Scanner.scan(
  edit self,
  text: [u8],
  columns: Columns,
  label: Label,
  edit batch: Batch,
) -> Size? {
  require text.size >= padding

  (count, is_simple) = find_lines(text, edit @line_ends)
  if count == 0 { return none }
  size = Int(@line_ends[count - 1]) + 1
  returns = if is_simple { 0 } else { try returns_per_line(text[..size], count) }

  batch.size = count
  is_valid = @read_usual(text, returns, columns, label, edit batch)
    or @read_any(text, size, returns, columns, label, edit batch)
  if is_valid and read_dates(@effective, @expiry, edit batch) { size } else { none }
}

// Finds the line feeds of up to a batch of lines, and returns their number. It also returns true if
// they surely have only ASCII, with no quotes or carriage returns.
simd fn find_lines(text: [u8], edit ends: [u16; capacity + 3]) -> (Size, Bool) {
  require text.size >= padding

  simd512.enable()

  var count: Size = 0, unusual = u64(0)
  for at in 0..min(text.size - padding, window) by 64 {
    block = text[at..at + 64]
    var feeds = masks.bitmask_x64(k => block[k] == '\n')
    unusual |= masks.bitmask_x64(k => (block[k] == '"') | (block[k] == '\r') | (block[k] >= 128))

    // A row has at least 25 bytes, so no more than three end in a block.
    found = feeds.count_ones()
    if found > 3 { break }
    for k in 0..3 {
      ends[count + k] = u16(at + masks.first_set_bit(feeds))
      feeds = masks.clear_first_set_bit(feeds)
    }

    count += found
    if count >= capacity { return (capacity, unusual == 0) }
  }

  (count, unusual == 0)
}

// Returns 1 if all of the lines end in CR LF, and 0 if none does. Otherwise, or if they have a
// quote, a stray CR or bytes that aren't UTF-8, it returns none.
simd fn returns_per_line(lines: [u8], count: Size) -> Size? {
  require 1 <= lines.size <= window

  simd512.enable()

  var returns = u16(0), flaws = u8(0)
  for at in 0..lines.size - 1 {
    returns += u16(lines[at] == '\r')
    flaws |= u8((lines[at] == '"') | ((lines[at] == '\r') & (lines[at + 1] != '\n')))
  }

  if flaws != 0 or lines.utf8() is none { return none }
  if returns == 0 { 0 } else if returns == count { 1 } else { none }
}

// Like `read_any`, but quicker, for rows of the most common shape: the five columns in their usual
// order, with a premium of up to eight digits that ends in the row's first 64 bytes.
simd fn Scanner.read_usual(
  edit self,
  text: [u8],
  returns: Size,
  columns: Columns,
  label: Label,
  edit batch: Batch,
) -> Bool {
  simd512.enable()

  if columns != usual_columns { return false }

  // Each label gets a copy of the loop, which then has no need to ask.
  is_cut = match label {
    :id => @cut_usual(text, returns, :id, edit batch)
    :portfolio => @cut_usual(text, returns, :portfolio, edit batch)
    :blank => @cut_usual(text, returns, :blank, edit batch)
  }

  if not is_cut { return false }

  var flaws = u32(0)
  for row in 0..batch.size {
    (high, low) = (u32.wrap(@premiums[row]), u32(@premiums[row] >> 32))
    flaws |= non_digits(high) | non_digits(low)
    batch.premiums[row] = four_digits(high) * 10_000 + four_digits(low)
  }

  flaws == 0
}

// Finds only a row's first three commas. The rest must be two dates, which fixes the fourth.
inline fn Scanner.cut_usual(
  edit self,
  text: [u8],
  returns: Size,
  label: Label,
  edit batch: Batch,
) -> Bool {
  tail_size = 2 * (1 + date_size) + returns
  var start: Size = 0
  for row in 0..batch.size {
    line = text[start..start + 96]
    var commas = masks.bitmask_x64(k => line[k] == ',')
    id_end = masks.first_set_bit(commas)
    commas = masks.clear_first_set_bit(commas)
    name_end = masks.first_set_bit(commas)
    commas = masks.clear_first_set_bit(commas)
    if commas == 0 { return false }
    premium_end = masks.first_set_bit(commas)

    end = Int(@line_ends[row])
    if start + premium_end + tail_size != end { return false }
    if line[premium_end + 1 + date_size] != ',' { return false }
    zeros = name_end + 9 - premium_end
    if not (0 <= zeros < 8) { return false }

    // The shift drops what follows the digits, and puts zeros before them.
    @premiums[row] = (line.load_le64(name_end + 1) ^ 0x3030_3030_3030_3030) <<% (8 * zeros)
    @effective.set(row, line, premium_end + 1)
    @expiry.set(row, line, premium_end + 2 + date_size)
    batch.labels[row] = match label {
      :id => Span { start, size: id_end }
      :portfolio => Span { start: start + id_end + 1, size: name_end - id_end - 1 }
      :blank => Span { start: 0, size: 0 }
    }

    start = end + 1
  }

  true
}

// Lists the commas and line feeds in the first `size` bytes, and perhaps some after them. Returns
// their number.
simd fn find_cells(text: [u8], size: Size, edit ends: List<u16>) -> Size {
  require size <= window, size + padding <= text.size

  simd512.enable()

  ends.grow_to(size + padding, 0)
  var count: Size = 0
  for at in 0..size by 64 {
    block = text[at..at + 64]
    var found = masks.bitmask_x64(k => (block[k] == ',') | (block[k] == '\n'))
    var next = count
    count += found.count_ones()

    // Storing ten at a time, needed or not, makes this loop's branch easy to predict.
    while next < count {
      edit slots = ends[next..next + 10]
      for k in 0..10 {
        slots[k] = u16(at + masks.first_set_bit(found))
        found = masks.clear_first_set_bit(found)
      }

      next += 10
    }
  }

  count
}

// Reads each line's premium and label, and gathers its dates. Returns false if a cell is wrong.
simd fn Scanner.read_any(
  edit self,
  text: [u8],
  size: Size,
  returns: Size,
  columns: Columns,
  label: Label,
  edit batch: Batch,
) -> Bool {
  cells = find_cells(text, size, edit @cell_ends)
  if batch.size * columns.count > cells { return false }
  label_column = columns.of_label(label)
  var start: Size = 0
  for row in 0..batch.size {
    line_end = @line_ends[row]
    ends = @cell_ends.chunk(row, columns.count)
    if ends[ends.size - 1] != line_end { return false }

    premium = cell(start, ends, returns, columns.premium).of(text)
    batch.premiums[row] = premium.parse_digits(10) else return false
    first = cell(start, ends, returns, columns.effective)
    last = cell(start, ends, returns, columns.expiry)
    if first.size != date_size or last.size != date_size { return false }
    @effective.set(row, text, first.start)
    @expiry.set(row, text, last.start)
    batch.labels[row] = if label_column is some(column) {
      cell(start, ends, returns, column)
    } else {
      Span { start, size: 0 }
    }

    start = Int(line_end) + 1
  }

  true
}

inline fn cell(line_start: Size, ends: [u16], returns: Size, column: Size) -> Span {
  start = if column == 0 { line_start } else { Int(ends[column - 1]) + 1 }
  end = Int(ends[column]) - if column == ends.size - 1 { returns } else { 0 }
  Span { start, size: end - start }
}

inline fn RawDates.set(edit self, row: Size, text: [u8], at: Size) {
  @heads[row] = text.load_le64(at)
  @days[row] = text.load_le16(at + 8)
}

// Returns false unless each row has two real dates, in order.
simd fn read_dates(effective: RawDates, expiry: RawDates, edit batch: Batch) -> Bool {
  simd512.enable()

  var flaws = u32(0)
  for row in 0..batch.size {
    (first, first_flaws) = day_number(effective.heads[row], effective.days[row])
    (last, last_flaws) = day_number(expiry.heads[row], expiry.days[row])
    flaws |= first_flaws | last_flaws | u32(last <= first)
    batch.effective[row] = first
    batch.terms[row] = max(last - first, 1)
  }

  flaws == 0
}

const month_sizes: [u8; 16] = [0, 31, 28, 31, 30, 31, 30, 31, 31, 30, 31, 30, 31, 0, 0, 0]

// Returns a date's number of days since 1970-01-01, and a number that's 0 only if the date is real.
inline fn day_number(head: u64, day_bytes: u16) -> (ShortDay, u32) {
  year_digits = u32.wrap(head) ^ 0x3030_3030
  middle = u32(head >> 32) ^ 0x2d30_302d
  other_digits = ((middle >> 8) & 0xffff) | (u32(day_bytes ^ 0x3030) << 16)
  (century, short_year) = digit_pairs(year_digits)
  (month, day) = digit_pairs(other_digits)

  is_leap = ((if short_year == 0 { century } else { short_year }) & 3) == 0
  last_day = u32(month_sizes[Int(month & 15)]) + u32(is_leap & (month == 2))
  flaws = (middle & 0xff00_00ff)
    | non_digits(year_digits)
    | non_digits(other_digits)
    | u32((month > 12) | (day == 0) | (day > last_day))

  // Counting from March of the year -400 puts each leap day last, and keeps the year positive.
  year = century * 100 + short_year + (if month <= 2 { 399 } else { 400 })
  months = if month <= 2 { month + 9 } else { month - 3 }
  centuries = (year * 5243) >> 19  // This is year / 100.
  days = ((year * 1461) >> 2) + (centuries >> 2) + ((months * 979 + 15) >> 5) + day
  (i32(days) - i32(centuries) - 865_566, flaws)
}

// Each byte of `digits` has had '0' taken from it. The result is 0 only if all are below 10.
inline fn non_digits(digits: u32) -> u32 { ((digits +% 0x7676_7676) | digits) & 0x8080_8080 }

// The two numbers that four digits make, two by two.
inline fn digit_pairs(digits: u32) -> (u32, u32) {
  pairs = (digits & 0x000f_000f) * 10 + ((digits >> 8) & 0x000f_000f)
  (pairs & 0xff, (pairs >> 16) & 0xff)
}

inline fn four_digits(digits: u32) -> u32 {
  (high, low) = digit_pairs(digits)
  high * 100 + low
}
