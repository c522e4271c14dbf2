// Reads a book of policies from CSV.
import csv
import time { Date }
import ./policy { Cents, Policy }

// The portfolio of every policy in a book that has no portfolio column.
pub const whole_book = "all"

pub data Entry { id: Text, portfolio: Text, policy: Policy }

pub data InvalidBook { line: Int, problem: Problem }

pub type Problem =
  | not_utf8
  | not_csv(csv.ErrorKind)
  | missing_column(Text)
  | bad_premium
  | bad_date(Text)
  | empty_term

pub fn Problem.message(self) -> Text {
  match self {
    :not_utf8 => "the text isn't UTF-8"
    :not_csv(kind) => "{kind.message()}"
    :missing_column(name) => "the header has no column named {name}"
    :bad_premium => "premium_cents must be a whole number from 0 to {Int.max_value()}"
    :bad_date(column) => "{column} must be a real date, written as YYYY-MM-DD"
    :empty_term => "expiry must be later than effective"
  }
}

// Where each field is in a row.
type Columns { id: Size, portfolio: Size?, premium: Size, effective: Size, expiry: Size }

fn Columns.new(names: [Text]) -> Columns {
  Columns {
    id: find_column(names, "policy"),
    portfolio: names.find("portfolio"),
    premium: find_column(names, "premium_cents"),
    effective: find_column(names, "effective"),
    expiry: find_column(names, "expiry"),
  }
}

fn find_column(names: [Text], name: Str) -> Size {
  names.find_where(each => each == name) else fail Problem.missing_column(name)
}

fn parse_policy(premium_cell: Str, effective_cell: Str, expiry_cell: Str) -> Policy {
  premium: Cents = premium_cell.parse_digits(10) else fail Problem.bad_premium
  effective = (Date.parse(effective_cell) else fail Problem.bad_date("effective")).day_number()
  expiry = (Date.parse(expiry_cell) else fail Problem.bad_date("expiry")).day_number()
  if expiry <= effective { fail Problem.empty_term }
  Policy { premium, effective, expiry }
}

fn as_text(bytes: [u8]) -> Str {
  bytes.utf8() else {
    var line = 1
    for each in bytes.split('\n') {
      if each.utf8() is none { break }
      line += 1
    }

    fail InvalidBook { line, problem: :not_utf8 }
  }
}

// Returns every policy of the book in order, or fails at a bad row.
pub fn parse(bytes: [u8]) -> List<Entry> {
  text = as_text(bytes)
  var rows = csv.named_reader(text, ',') catch e {
    fail InvalidBook { line: e.line, problem: :not_csv(e.kind) }
  }

  columns = Columns(rows.names) catch problem { fail InvalidBook { line: 1, problem } }

  var entries = List<Entry>()
  loop {
    has_row = rows.next() catch e { fail InvalidBook { line: e.line, problem: :not_csv(e.kind) } }
    if not has_row { return entries }

    row = rows.row
    policy = parse_policy(
      row[columns.premium],
      row[columns.effective],
      row[columns.expiry],
    ) catch problem {
      fail InvalidBook { line: rows.line, problem }
    }

    portfolio = if columns.portfolio is some(at) { row[at][..] } else { whole_book }
    entries.push(Entry { id: row[columns.id], portfolio, policy })
  }
}

pub data Portfolio { name: Text, policies: List<Policy> }

// Groups the policies by portfolio, in order of name.
pub fn portfolios(entries: [Entry]) -> List<Portfolio> {
  var by_name = Map<Text, List<Policy>>()
  for entry in entries {
    by_name.get_or_insert(entry.portfolio, []).push(entry.policy)
  }

  var groups = by_name.map((name, policies) => Portfolio { name, policies })
  groups.sort_by(group => group.name[..])
  groups
}

// Puts every policy in one portfolio.
pub fn combined(entries: [Entry]) -> Portfolio {
  Portfolio { name: whole_book, policies: entries.map(entry => entry.policy) }
}
