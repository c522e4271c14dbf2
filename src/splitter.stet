// Splits CSV into rows and cells, by the same rules as lib/csv. That copies every cell of a row,
// and in a bad book one row or one cell can be the whole file, so this only borrows them.
import csv

// Without a limit, a book that has lost its line feeds would be a row of millions of cells.
pub const max_columns = 16_384

const plain_cell_ends = ascii_set(",\"\r\n")

pub type Splitter {
  // The row's cells, without their outer quotes. Of more than `max_columns`, one extra is kept.
  pub readonly row: List<Str> = [],
  pub readonly line: Size = 1,  // where that row starts
  pub readonly text: Str,
  pub readonly at: Size = 0,  // how far the text has been read
  rest_line: Size = 1,
}

pub fn Splitter.new(text: Str) -> Splitter { Splitter { text } }

pub fn Splitter.rest(self) -> [u8] { @text.bytes[@at..] }

// A cell's text. As it's borrowed, any quotes inside it are still doubled.
pub fn unescape(cell: Str) -> Text { cell.replace("\"\"", "\"") }

// Moves on to the next row, past any blank lines. Returns false if there's none.
pub fn Splitter.next(edit self) -> Bool {
  claim @text == old @text and @at >= old @at
  claim if succeeds and not result { @at == @text.size }

  @row.clear()
  while @skip_line_ending() {}
  if @rest().is_empty() { return false }

  @line = @rest_line
  loop {
    cell = if @rest().starts_with("\"") { @take_quoted_cell() } else { @take_plain_cell() }
    if @row.size <= max_columns { @row.push(cell) }
    if @rest().is_empty() or @skip_line_ending() { return true }
    match @rest()[0] {
      ',' => @at += 1
      '\r' => fail @fault(:bare_cr)
      '"' => fail @fault(:bare_quote)
      else => fail @fault(:text_after_quote)
    }
  }
}

fn Splitter.skip_line_ending(edit self) -> Bool {
  if not (@rest().starts_with("\n") or @rest().starts_with("\r\n")) { return false }
  @at += if @text[@at] == '\r' { 2 } else { 1 }
  @rest_line += 1
  true
}

fn Splitter.take_plain_cell(edit self) -> Str {
  start = @at
  @at += @rest().find_in_or_end(plain_cell_ends)
  @text[start..@at]
}

fn Splitter.take_quoted_cell(edit self) -> Str {
  // A doubled quote looks like one quoted part that's right after another.
  var end: Size = 0
  while @rest().get(end) == '"' {
    end += 2 + (@rest()[end + 1..].find('"') else fail @fault(:unclosed_quote))
  }

  cell = @text[@at + 1..@at + end - 1]
  @at += end
  @rest_line += cell.bytes.count(byte => byte == '\n')
  cell
}

fn Splitter.fault(self, kind: csv.ErrorKind) -> csv.ParseError {
  csv.ParseError { line: @rest_line, kind }
}
