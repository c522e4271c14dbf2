// The plain way to read a book, whole and on one core, which the tests compare the program with.
import big { Nat }
import csv
import sim
import time { Date }
import ./control { Expected }
import ./policy { Policy }
import ./problem { InvalidBook }
import ./rows { Columns }

pub data Row { id: Text, portfolio: Text, policy: Policy }

// What it takes for a book to be read even if it's empty: `--expect-rows 0` just when it is.
pub fn allowing_empty(bytes: [u8]) -> Expected {
  is_empty = read(bytes).is_empty() catch _ { false }
  if is_empty { Expected { rows: Nat.from_u64(0) } } else { Expected {} }
}

pub fn read(bytes: [u8]) -> List<Row> {
  text = bytes.utf8() else {
    line = bytes.split('\n').list().find_where(each => each.utf8() is none) else panic("one isn't")
    fail InvalidBook { line: line + 1, problem: :not_utf8 }
  }

  var reader = csv.reader(text, ',')
  _ = next_row(edit reader, text)
  columns = Columns(reader.row.map(cell => cell[..])) catch problem {
    fail InvalidBook { line: reader.line, problem }
  }

  var found = List<Row>()
  while next_row(edit reader, text) {
    cells = reader.row.map(cell => cell[..])
    policy = columns.read_policy(cells) catch problem {
      fail InvalidBook { line: reader.line, problem }
    }

    portfolio = if columns.portfolio is some(at) { cells[at] } else { "all" }
    found.push(Row { id: cells[columns.id], portfolio, policy })
  }

  found
}

fn next_row(edit reader: csv.Reader, text: Str) -> Bool {
  has_row = reader.next() catch e {
    if text.split('\n').list()[..e.line].any(line => line.bytes.has(0)) {
      fail InvalidBook { line: reader.line, problem: :zero_byte }
    }

    fail InvalidBook { line: e.line, problem: :not_csv(e.kind) }
  }

  if reader.row.any(cell => cell.bytes.has(0)) {
    fail InvalidBook { line: reader.line, problem: :zero_byte }
  }

  has_row
}

// ## Generated books
const usual_header: List<Text> = ["policy", "portfolio", "premium_cents", "effective", "expiry"]

fn any_text(longest: Int) -> Text {
  var text = ""
  for _ in 0..Sim.below(longest + 1) {
    text.add(sim.one_of(["a", "a", "a", "b", "0", " ", "\u{1}"]))
  }

  text
}

fn any_cell(column: Str, day: Int, term: Int, names: [Text], is_odd: Bool) -> Text {
  match column {
    "premium_cents" => {
      digits = 1 + Sim.below(if is_odd { 18 } else { 8 })
      Sim.below(Int(10).pow(digits)).zero_pad(sim.one_of([1, digits]))
    }
    "effective" => "{Date.from_day_number(day)}"
    "expiry" => "{Date.from_day_number(day + term)}"
    "cancelled" if Sim.below(3) == 1 => "{Date.from_day_number(day + Sim.below(term + 1))}"
    "cancelled" => if is_odd { "\"\"" } else { "" }
    "portfolio" => names[Sim.below(names.size)]
    _ if is_odd => sim.one_of(["é", "\u{feff}", "\"a,\n\"\"\"", "\"a\"", "x".repeat(70)])
    else => any_text(sim.one_of([10, 20]))
  }
}

// A valid book, with terms around 2026. Most rows are ordinary, so that the scanner takes many.
pub fn any_book(size: Int) -> List<u8> {
  var header = copy usual_header
  if Sim.below(3) == 1 { header.push("cancelled") }
  if Sim.below(3) == 0 {
    header[1] = sim.one_of(["portfolio", "portfolio", "agent"])
    if Sim.below(2) == 0 { header.push("note") }
    for at in 0..header.size { header.swap(at, Sim.below(header.size)) }
  }

  names = List.filled_by(1 + Sim.below(6), _ => any_text(sim.one_of([3, 9, 18, 40])))
  ending = sim.one_of(["\n", "\n", "\r\n"])
  rarity = sim.one_of([3, 50, 1_000_000])
  var text = header.join(",")
  for _ in 0..size {
    text.add(
      if Sim.below(4 * rarity) == 1 { sim.one_of(["\n", "\r\n", "\n\n"]) } else { "{ending}" }
    )
    (day, term) = (20_300 + Sim.below(600), 1 + Sim.below(sim.one_of([2, 400])))
    text.add(
      header.map(column => any_cell(column, day, term, names, Sim.below(rarity) == 1)).join(",")
    )
  }

  if Sim.below(4) != 1 { text.add(ending) }
  text.into_bytes()
}

// Changes, adds or removes one byte, mostly in a way that matters to a reader.
pub fn damage(edit bytes: List<u8>) {
  at = Sim.below(bytes.size)
  byte = u8(sim.one_of([44, 44, 10, 13, 34, 45, 47, 48, 57, 58, 0, 255, Sim.below(256)]))
  match Sim.below(3) {
    0 => bytes[at] = byte
    1 => bytes.insert(at, byte)
    else => bytes.remove(at)
  }
}
