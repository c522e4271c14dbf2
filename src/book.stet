// Reads a book of policies from CSV.
import csv
import parallel
import time { Date }
import csv/split
import ./policy { Cents, Policy }

// The portfolio of every policy in a book that has no portfolio column.
const whole_book = "all"

const default_piece_bytes = 1 << 20
const line_breaks = ascii_set("\r\n")

data Entry { id: Str, portfolio: Str, policy: Policy }

pub data InvalidBook { line: Int, problem: Problem }

pub type Problem =
  | not_utf8
  | not_csv(csv.ErrorKind)
  | missing_column(Text)
  | bad_premium
  | bad_date(Text)
  | empty_term

pub fn Problem.message(self) -> Text {
  match self {
    :not_utf8 => "the text isn't UTF-8"
    :not_csv(kind) => "{kind.message()}"
    :missing_column(name) => "the header has no column named {name}"
    :bad_premium => "premium_cents must be a whole number from 0 to {Int.max_value()}"
    :bad_date(column) => "{column} must be a real date, written as YYYY-MM-DD"
    :empty_term => "expiry must be later than effective"
  }
}

// Where each field is in a row.
type Columns {
  count: Size,
  id: Size,
  portfolio: Size?,
  premium: Size,
  effective: Size,
  expiry: Size,
}

fn Columns.new(names: [Text]) -> Columns {
  Columns {
    count: names.size,
    id: find_column(names, "policy"),
    portfolio: names.find("portfolio"),
    premium: find_column(names, "premium_cents"),
    effective: find_column(names, "effective"),
    expiry: find_column(names, "expiry"),
  }
}

fn find_column(names: [Text], name: Str) -> Size {
  names.find_where(each => each == name) else fail Problem.missing_column(name)
}

fn Columns.entry(self, row: [Text]) -> Entry {
  if row.size != @count { fail Problem.not_csv(:wrong_cell_count) }
  premium: Cents = row[@premium].parse_digits(10) else fail Problem.bad_premium
  effective = (Date.parse(row[@effective]) else fail Problem.bad_date("effective")).day_number()
  expiry = (Date.parse(row[@expiry]) else fail Problem.bad_date("expiry")).day_number()
  if expiry <= effective { fail Problem.empty_term }

  portfolio = if @portfolio is some(at) { row[at][..] } else { whole_book }
  Entry { id: row[@id], portfolio, policy: Policy { premium, effective, expiry } }
}

fn as_text(bytes: [u8]) -> Str {
  bytes.utf8() else {
    var line = 1
    for each in bytes.split('\n') {
      if each.utf8() is none { break }
      line += 1
    }

    fail InvalidBook { line, problem: :not_utf8 }
  }
}

// Cuts the text between rows. The header is in the first piece. Each later piece begins with the
// line break before its first row, so that its reader can't drop a byte-order mark from a cell.
fn piece_bounds(text: Str, piece_bytes: Size) -> List<(Size, Size)> {
  header_start = text.skip(text.size - text.trim_prefix("\u{feff}").size, line_breaks)
  var bounds = List<(Size, Size)>(), start: Size = 0
  for end in split.split_offsets(text.bytes, piece_bytes) {
    if end <= header_start { continue }
    bounds.push((start, end))
    start = end - 1
  }

  bounds.push((start, text.size))
  bounds
}

// A problem on a line of the piece that begins at `start`.
type InvalidPiece { start: Size, line: Size, problem: Problem }

// Reads the book's pieces on all cores, each into its own copy of `empty`, and returns those in
// order. It fails at the first bad row.
fn read_pieces<T: Owned + Copy>(
  bytes: [u8],
  piece_bytes: Size,
  empty: T,
  add: pure fn(edit T, Entry),
) -> List<T> {
  text = as_text(bytes)
  header = csv.named_reader(text, ',') catch e {
    fail InvalidBook { line: e.line, problem: :not_csv(e.kind) }
  }

  columns = Columns(header.names) catch problem { fail InvalidBook { line: header.line, problem } }

  parallel.map(piece_bounds(text, piece_bytes), ((start, end)) => {
    var rows = csv.reader(text[start..end], ','), result = copy empty, is_header = start == 0
    loop {
      has_row = rows.next() catch e {
        fail InvalidPiece { start, line: e.line, problem: :not_csv(e.kind) }
      }

      if not has_row { return result }
      if replace(edit is_header, false) { continue }

      entry = columns.entry(rows.row) catch problem {
        fail InvalidPiece { start, line: rows.line, problem }
      }

      add(edit result, entry)
    }
  }) catch e {
    fail InvalidBook { line: text[..e.start].count("\n") + e.line, problem: e.problem }
  }
}

// Some consecutive policies of a book. Their ids are packed into one text, to save memory.
pub type Listing {
  pub readonly policies: List<Policy> = [],
  ids: Text = "",
  id_ends: List<Size> = [0],
}

fn Listing.add(edit self, entry: Entry) {
  @policies.push(entry.policy)
  @ids.add(entry.id)
  @id_ends.push(@ids.size)
}

pub fn Listing.id(self, at: Size) -> Str { @ids[@id_ends[at]..@id_ends[at + 1]] }

// Returns every policy of the book, in order.
pub fn read_policies(bytes: [u8], piece_bytes: Size = default_piece_bytes) -> List<Listing> {
  read_pieces(bytes, piece_bytes, Listing {}, (edit listing, entry) => listing.add(entry))
}

pub data Portfolio { name: Text, policies: List<Policy> }

// Returns the book's portfolios in order of name. If they're combined, there's just one.
pub fn read_portfolios(
  bytes: [u8],
  are_combined: Bool,
  piece_bytes: Size = default_piece_bytes,
) -> List<Portfolio> {
  pieces = read_pieces(bytes, piece_bytes, Map<Text, List<Policy>>(), (edit groups, entry) => {
    name = if are_combined { whole_book } else { entry.portfolio }
    groups.get_or_insert(name, []).push(entry.policy)
  })

  var by_name = Map<Text, List<Policy>>()
  if are_combined { by_name[whole_book] = [] }
  for groups in take pieces {
    for name, policies in groups { by_name.get_or_insert(name, []).extend(policies) }
  }

  var portfolios = List<Portfolio>()
  for name, policies in take by_name { portfolios.push(Portfolio { name, policies }) }
  portfolios.sort_by(portfolio => portfolio.name[..])
  portfolios
}
