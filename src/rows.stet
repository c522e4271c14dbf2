// What the cells of a book's rows mean, and what can be wrong with them.
import csv
import time { Date }
import ./policy { Cents, Policy }

// The portfolio of every policy in a book that has no portfolio column.
pub const whole_book = "all"

pub data Entry { id: Str, portfolio: Str, policy: Policy }

pub data InvalidBook { line: Int, problem: Problem }

pub type Problem =
  | not_utf8
  | not_csv(csv.ErrorKind)
  | missing_column(Text)
  | bad_premium
  | bad_date(Text)
  | empty_term

pub fn Problem.message(self) -> Text {
  match self {
    :not_utf8 => "the text isn't UTF-8"
    :not_csv(kind) => "{kind.message()}"
    :missing_column(name) => "the header has no column named {name}"
    :bad_premium => "premium_cents must be a whole number from 0 to {Int.max_value()}"
    :bad_date(column) => "{column} must be a real date, written as YYYY-MM-DD"
    :empty_term => "expiry must be later than effective"
  }
}

// Where each field is in a row.
pub type Columns {
  count: Size,
  id: Size,
  portfolio: Size?,
  premium: Size,
  effective: Size,
  expiry: Size,
}

pub fn Columns.new(names: [Text]) -> Columns {
  Columns {
    count: names.size,
    id: find_column(names, "policy"),
    portfolio: names.find("portfolio"),
    premium: find_column(names, "premium_cents"),
    effective: find_column(names, "effective"),
    expiry: find_column(names, "expiry"),
  }
}

fn find_column(names: [Text], name: Str) -> Size {
  names.find_where(each => each == name) else fail Problem.missing_column(name)
}

pub fn Columns.entry(self, row: [Text]) -> Entry {
  if row.size != @count { fail Problem.not_csv(:wrong_cell_count) }
  premium: Cents = row[@premium].parse_digits(10) else fail Problem.bad_premium
  effective = (Date.parse(row[@effective]) else fail Problem.bad_date("effective")).day_number()
  expiry = (Date.parse(row[@expiry]) else fail Problem.bad_date("expiry")).day_number()
  if expiry <= effective { fail Problem.empty_term }

  portfolio = if @portfolio is some(at) { row[at][..] } else { whole_book }
  Entry { id: row[@id], portfolio, policy: Policy { premium, effective, expiry } }
}

// Passes on each row of `lines`, which begin with a line feed so that the reader can't drop a
// byte-order mark from a cell. It fails at the first bad row, counting lines from that line feed's.
pub fn Columns.each_entry<E>(self, lines: [u8], add: fn(Entry) fails E) {
  text = lines.utf8() else fail InvalidBook { line: 1 + valid_lines(lines), problem: :not_utf8 }
  var rows = csv.reader(text, ',')
  loop {
    has_row = rows.next() catch e { fail InvalidBook { line: e.line, problem: :not_csv(e.kind) } }
    if not has_row { return }
    add(@entry(rows.row) catch problem { fail InvalidBook { line: rows.line, problem } })
  }
}

// The number of lines that end before the first byte that isn't UTF-8.
pub fn valid_lines(bytes: [u8]) -> Int {
  bytes[..bytes.find_invalid_utf8() else bytes.size].count(byte => byte == '\n')
}
