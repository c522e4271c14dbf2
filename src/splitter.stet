// Splits CSV into rows and cells by the same rules as lib/csv, except that it refuses a zero byte.
// lib/csv copies every cell, and in a bad book one cell can be the whole file, so this borrows
// them.
import csv
import masks
import ./problem { InvalidBook }

// Without a limit, a book that has lost its line feeds would be a row of millions of cells.
pub const max_columns = 16_384

pub type Splitter {
  // The row's cells as they're written between any outer quotes, so a quote in one is doubled.
  // Of more than `max_columns`, one extra is kept.
  pub readonly raw_cells: List<Str> = [],
  pub readonly line: Size = 1,  // where that row starts
  pub readonly text: Str,
  pub readonly at: Size = 0,  // how far the text has been read
  rest_line: Size = 1,        // the line that `at` is on
  first_zero: Size,           // where the first zero byte is, or else the text's size
}
  claim has_no_zero(@text, @first_zero)

// None of the first `size` bytes is zero.
pub spec fn has_no_zero(text: [u8], size: Int) -> Bool {
  size <= text.size and (every at in 0..size { text[at] != 0 })
}

pub fn Splitter.new(text: Str) -> Splitter {
  Splitter { text, first_zero: text.bytes.find_or_end(0) }
}

// Passes on the text that one of the row's cells stands for. It's only copied if it has a quote.
pub inline fn Splitter.with_text<R: Owned>(self, column: Size, use: fn(Str) -> R) -> R {
  cell = @raw_cells[column]
  if cell.has('"') { use(cell.replace("\"\"", "\"")) } else { use(cell) }
}

// Moves on to the next row, past any blank lines. Returns false if there's none.
pub fn Splitter.next(edit self) -> Bool {
  claim @text == old @text
  claim if succeeds and not result { @at == @text.size and has_no_zero(@text, @at) }

  has_row = @split_row()
  if @first_zero < @at { fail InvalidBook { line: @line, problem: :zero_byte } }
  has_row
}

inline fn Splitter.split_row(edit self) -> Bool {
  @raw_cells.clear()
  while @skip_line_ending() {}
  if @at == @text.size { return false }

  @line = @rest_line
  loop {
    cell = if @text.get(@at) == '"' { @take_quoted_cell() } else { @take_plain_cell() }
    if @raw_cells.size <= max_columns { @raw_cells.push(cell) }
    mark = @text.get(@at) else return true
    match mark {
      ',' => @at += 1
      '\r' | '\n' => if @skip_line_ending() { return true } else { fail @fault(:bare_cr) }
      '"' => fail @fault(:bare_quote)
      else => fail @fault(:text_after_quote)
    }
  }
}

inline fn Splitter.skip_line_ending(edit self) -> Bool {
  feed = @at + Int(@text.get(@at) == '\r')
  if @text.get(feed) != '\n' { return false }
  @at = feed + 1
  @rest_line += 1
  true
}

inline fn Splitter.take_plain_cell(edit self) -> Str {
  start = @at
  @at = find_mark(@text, start, c => (c == ',') | (c == '"') | (c == '\r') | (c == '\n'))
  @text[start..@at]
}

inline fn Splitter.take_quoted_cell(edit self) -> Str {
  start = @at + 1
  var end = start, line_feeds = 0
  loop {
    end = find_mark(@text, end, c => (c == '"') | (c == '\n'))
    if end == @text.size { fail @fault(:unclosed_quote) }
    if @text[end] == '\n' {
      line_feeds += 1
      end += 1
    } else if @text.get(end + 1) == '"' {
      end += 2
    } else {
      break
    }
  }

  @at = end + 1
  @rest_line += line_feeds
  @text[start..end]
}

// The first mark from `start` on, or the text's size. Most cells end in their first block, where
// this is much quicker than `find_in`.
inline fn find_mark(text: [u8], start: Size, is_mark: pure fn(u8) -> Bool) -> Size {
  var at = start
  while at + 16 <= text.size {
    block = text[at..at + 16]
    marks = masks.bitmask_x16(k => is_mark(block[k]))
    if marks != 0 { return at + masks.first_set_bit(marks) }
    at += 16
  }

  while at < text.size and not is_mark(text[at]) { at += 1 }
  at
}

fn Splitter.fault(self, kind: csv.ErrorKind) -> InvalidBook {
  // A zero that's beside a quote or a CR is what made the line bad CSV.
  if @first_zero < @at + @text.bytes[@at..].find_or_end('\n') {
    InvalidBook { line: @line, problem: :zero_byte }
  } else {
    InvalidBook { line: @rest_line, problem: :not_csv(kind) }
  }
}
