import big { Nat }
import io
import sim
import system { FakeDisk }
import tasks
import ./control { WrongTotals }
import ./fixtures { zero_byte }
import ./plain { Row }
import ./policy { Policy }

with Fs, Disk, FileInfo, FileControl = FakeDisk.new()

pub const header = "policy,premium_cents,effective,expiry\n"

// ## Reading a book
// Returns each row's label and policy, in order.
fn read_labeled(bytes: [u8], wanted: Wanted, piece_bytes: Size) -> List<(Text, Policy)> {
  in_memory = Source.memory(bytes)
  book = Book(in_memory, piece_bytes, plain.allowing_empty(bytes))
  by_core = book.fold(wanted, List<(Size, Text, Policy)>(), (edit found, piece, text, batch) => {
    for row in 0..batch.size {
      found.push((piece, batch.labels[row].of(text).utf8_lossy(), batch.policy(row)))
    }
  })

  blank = if wanted is :portfolios and book.columns.portfolio is none { "all" } else { "" }
  by_core.flatten().sorted_by(each => each.0).map(each => (each.1 + blank, each.2))
}

pub fn parse(bytes: [u8], piece_bytes: Size = default_piece_bytes) -> List<Row> {
  names = read_labeled(bytes, :portfolios, piece_bytes)
  ids = read_labeled(bytes, :ids, piece_bytes)
  List.filled_by(ids.size, at => {
    (cell, policy) = ids[at]
    expect policy == names[at].1
    id = if cell.starts_with("\"") {
      cell[1..cell.size - 1].replace("\"\"", "\"")
    } else {
      copy cell
    }

    Row { id, portfolio: names[at].0, policy }
  })
}

fn words_for(invalid: InvalidBook) -> Text { "{invalid.line}: {invalid.problem.message()}" }

fn outcome_of(read: fn() fails InvalidBook | WrongTotals | io.Error) -> Text {
  read() catch InvalidBook(e) { return words_for(e) }
  "accepted"
}

// What's said of a book, which is the same whether it's folded or only checked.
pub fn refusal(bytes: [u8], piece_bytes: Size = default_piece_bytes) -> Text {
  (in_memory, expected) = (Source.memory(bytes), plain.allowing_empty(bytes))
  words = outcome_of(() => { _ = parse(bytes, piece_bytes) })
  expect outcome_of(() => { _ = Book(in_memory, piece_bytes, expected).check() }) == words
  words
}

pub fn expect_plain_reading(bytes: [u8], piece_bytes: Size = default_piece_bytes) {
  expected = plain.read(bytes) catch invalid {
    expect refusal(bytes, piece_bytes) == words_for(invalid)
    return
  }

  expect parse(bytes, piece_bytes) == expected
  in_memory = Source.memory(bytes)
  _ = Book(in_memory, piece_bytes, plain.allowing_empty(bytes)).check()
  if expected.is_empty() {
    expect Book(in_memory, piece_bytes).check() fails InvalidBook { line: 1, problem: :no_rows }
  }
}

// ## Cutting a book into pieces
const awkward_book = "\u{feff}\n\r\npolicy,premium_cents,effective,expiry,portfolio\n"
  + "\"a\n\"\"\",100,2026-01-01,2027-01-01,home\r\n\n"
  + "\u{feff}b,5,2026-02-28,2026-03-01,auto\n"
  + ",7,2026-02-28,2026-03-01,home\n"

test "it doesn't matter where a book is cut into pieces" {
  piece_bytes = each(1..awkward_book.size + 2)
  expect parse(awkward_book, piece_bytes).map(row => copy row.id) == ["a\n\"", "\u{feff}b", ""]
  expect parse(awkward_book, piece_bytes).map(row => "{row.portfolio} {row.policy.premium}")
    == ["home 100", "auto 5", "home 7"]
  expect refusal(awkward_book + "c,1,2026-01-01,2026-01-01,home\nd\n", piece_bytes)
    == "9: expiry must be later than effective"
}

test "a damaged book is read or refused in the same way, however it's cut" (
  position: u16,
  new_byte: u8?,
  extra_bytes: u8,
) {
  var bytes = copy awkward_book.bytes
  at = Int(position) % bytes.size
  if new_byte is some(byte) { bytes[at] = byte } else { bytes.truncate(at) }

  piece_bytes = 1 + Int(extra_bytes) % 64
  expect refusal(bytes, piece_bytes) == refusal(bytes)
  expected = plain.read(bytes) catch invalid {
    expect refusal(bytes) == words_for(invalid)
    return
  }

  expect parse(bytes) == expected and parse(bytes, piece_bytes) == expected
}

test "a header and a row can be far longer than a piece" {
  long = "x\n".repeat(700)
  text = "\"{long}\",{header},{"y".repeat(3000)},1,1970-01-01,1970-01-02\n"
    + ",\"{long}\",2,1970-01-01,1970-01-02"
  expect parse(text, each(50, 1000)) == plain.read(text) and parse(text).size == 2
}

test "a row that's too long to be copied is read like any other, and so are those around it" {
  short = "a,1,1970-01-01,1970-01-02\n"
  text = header + short + "y".repeat(1 << 20) + short.trim() + each("", "\n", "\n{short}", "\nb")
  expect_plain_reading(text)
}

// ## The same as the plain reader
test "generated books are read or refused as the plain reader does" (size: u8, flaws: u8) {
  var bytes = plain.any_book(size % 32)
  for _ in 0..flaws % 3 { plain.damage(edit bytes) }
  trace(bytes.utf8_lossy())
  expect_plain_reading(bytes, sim.one_of([1 << 20, 200]))
}

test "a bad row is found in any batch of a piece" {
  row = each(0, 255, 256, 257, 599)
  good = "p,home,12345,2026-01-01,2027-01-01\n"
  other = each("p,home,1,2026-01-01,2026-01-01\n", "\"p\",home,1,2026-01-01,2026-01-02\n")
  text = "policy,portfolio,premium_cents,effective,expiry\n"
    + good.repeat(row)
    + other
    + good.repeat(599 - row)
  expect_plain_reading(text)
}

test "every change to one byte of a row is read or refused as the plain reader does" {
  ending = each("\n", "\r\n")
  (heading, cell) = each(("", ""), (",cancelled", ","), (",cancelled", ",2026-10-11"))
  start = "policy,portfolio,premium_cents,effective,expiry{heading}{ending}"
  row = "p,h,105,2026-01-11,2026-11-21{cell}{ending}"
  for at in start.size + row.size..start.size + 2 * row.size {
    for byte in concat([",\n\r\"-/03:", [0, 0x80, 0xb5]]) {
      var bytes = (start + row.repeat(3)).into_bytes()
      bytes[at] = byte
      expect_plain_reading(bytes)
    }
  }
}

// ## Which problem is reported
test "a file that isn't a book is refused" {
  expect refusal(each("", "\n\n")) == "1: the header has no column named policy"
  expect refusal("policy,premium,effective,expiry")
    == "1: the header has no column named premium_cents"
  expect parse(header + "a,1,200,2026-01-01,2027-01-01") fails InvalidBook {
    line: 2,
    problem: :not_csv(:wrong_cell_count),
  }

  expect parse(header + "\"a,1") fails InvalidBook { line: 2, problem: :not_csv(:unclosed_quote) }
  expect refusal(concat([header, "\n", [0xff]])) == "3: the text isn't UTF-8"
}

test "text that isn't UTF-8 is reported before an earlier problem" {
  start = each("policy\n\n", header + "a\n", header + "\"\n")
  expect refusal(concat([start, "b\n", [0xff], "\n"]), each(1, 3, 100)) == "4: the text isn't UTF-8"
}

test "a zero byte at any place makes its row bad, or the header, however the book is cut" {
  text = awkward_book.replace("portfolio", "\"note\"")
  piece_bytes = each(1, 40, default_piece_bytes)
  for at in 0..=text.size {
    before = text.slice(0, at) else continue  // It's inside a character.
    line = 1 + before.count("\n")
    row_line = if line == 5 { 4 } else { line }  // That row has two lines.
    expect refusal(before + "\u{0}" + text[at..], piece_bytes) == "{row_line}: {zero_byte}"
  }
}

test "no book passes once any part of it has been zeroed" (size: u8) {
  var bytes = plain.any_book(1 + size % 64)
  start = Sim.below(bytes.size)
  end = min(start + 1 + Sim.below(sim.one_of([1, 10, 200])), bytes.size)
  bytes[start..end].fill(0)
  piece_bytes = sim.one_of([1 << 20, 200])
  expect refusal(bytes, piece_bytes) != "accepted"
  expect_plain_reading(bytes, piece_bytes)
}

test "the first bad row is reported, whether or not it's the one with the zero byte" {
  (bad, message) = each(
    ("a,1,2026-01-01,2026-01-01\n", "expiry must be later than effective"),
    ("\"a,1,2026-01-01,2027-01-01\n", "a quote isn't closed"),
  )

  zeroed = "\u{0},1,2026-01-01,2027-01-01\n"
  piece_bytes = each(1, default_piece_bytes)
  expect refusal(header + bad + zeroed, piece_bytes) == "2: {message}"
  expect refusal(header + zeroed + bad, piece_bytes) == "2: {zero_byte}"
}

// ## Control totals
// What's said of a book that's expected to have these totals.
fn wrong_totals(
  bytes: [u8],
  wanted: Wanted,
  piece_bytes: Size,
  rows: Int,
  cents: i128,
) -> List<Text> {
  in_memory = Source.memory(bytes)
  expected = Expected { rows: Nat.parse_decimal("{rows}"), cents: Nat.parse_decimal("{cents}") }
  book = Book(in_memory, piece_bytes, expected)
  _ = book.fold(wanted, (), (edit _, _, _, _) => {}) catch WrongTotals(e) { return e.messages }
  []
}

test "a book passes with just the plain reader's totals, however it's cut" (size: u8) {
  bytes = plain.any_book(size % 64)
  premiums = plain.read(bytes).map(row => i128(row.policy.premium))
  (count, cents) = (premiums.size, premiums.sum())
  wanted = sim.one_of(Wanted.all)
  piece_bytes = sim.one_of([1 << 20, 200, 7])
  expect wrong_totals(bytes, wanted, piece_bytes, count, cents).is_empty()
  expect wrong_totals(bytes, wanted, piece_bytes, count + 1, cents + 1) == [
    "rows: expected {count + 1}, found {count}",
    "premium_cents: expected {cents + 1}, found {cents}",
  ]
}

test "cores that work at the same time count each row once, though the book is cut again" {
  simulate(() => {
    expect wrong_totals(awkward_book, :nothing, 20, 3, 112).is_empty()
  })
}

test "no book that has lost a row or a digit passes for the whole one" {
  text = "policy,effective,expiry,premium_cents\n"
    + "a,2026-01-01,2027-01-01,120000\n\"b\nc\",2026-01-01,2027-01-01,0\nd,2026-01-01,2027-01-01,15"
  for size in 0..text.size {
    messages = wrong_totals(text[..size], :nothing, 40, 3, 120_015) catch InvalidBook(_) {
      continue
    }

    expect not messages.is_empty()
  }
}

// ## Memory
// What a check may take beyond the book's own size. The books below are of one to three megabytes.
const spare_bytes = 700_000

// Checks a book from a file, or held as a pipe's is, and is stopped if that takes too much memory.
fn refusal_in_own_size(bytes: [u8], is_piped: Bool) -> Text {
  io.save("book.csv", bytes)
  file = source.open("book.csv")
  tasks.isolated(tasks.Limits { memory: bytes.size + spare_bytes }, f: () => outcome_of(() => {
    if is_piped {
      held = Source.memory(bytes)
      _ = Book(held).check()
    } else {
      _ = Book(file).check()
    }
  }))
}

const long_book = header + "p,12345,2026-01-01,2027-01-01\n".repeat(40_000)

test "a book whose lines end in a bare CR is refused without using up memory" {
  expect refusal_in_own_size(long_book.replace("\n", "\r"), is_piped: each(false, true))
    == words_for(InvalidBook { line: 1, problem: :not_csv(:bare_cr) })
}

// One wrong character can hide where every later row ends, in the header or in a row.
test "a long book needs little more memory than its size, whatever is wrong near its start" (
  position: u8,
  is_inserted: Bool,
) {
  set_time_limit(120s)
  ending = sim.one_of(["\n", "\n", "\r\n", "\r"])
  separator = sim.one_of([",", ",", ";", "\t"])
  var bytes = long_book.replace("\n", ending).replace(",", separator).into_bytes()
  at = Int(position) % (2 * header.size)
  byte = u8(sim.one_of([34, 34, 44, 10, 13, 255, Sim.below(256)]))
  if is_inserted { bytes.insert(at, byte) } else { bytes[at] = byte }

  found = refusal_in_own_size(bytes, is_piped: true)
  _ = plain.read(bytes) catch invalid {
    expect found == words_for(invalid)
    return
  }

  expect found == "accepted"
}

// Three megabytes of rows that have lost their line feeds.
fn run_together(row: Str) -> Text { row.repeat(3_000_000 / row.size) }

test "a book with no line feeds is refused in about its own size" {
  (start, message) = each(
    (header.trim(), "1: the header has more than 16,384 columns"),
    (header[..], "2: a row has a different number of cells than the header"),
  )

  text = start + run_together("p,12345,2026-01-01,2027-01-01")
  expect refusal_in_own_size(text, is_piped: each(false, true)) == message
}

// The one long row has many cells, or a few long ones, or is a single cell.
test "so is any book that's one long row, whatever its cells and however it ends" (
  is_piped: Bool,
  has_header: Bool,
) {
  set_time_limit(120s)
  cell = sim.one_of(["", "p", "Cancel", "\"a\"\"b\"", "x".repeat(5000)])
  row = run_together(cell + sim.one_of([",", ",", ";", "\t"]))
  start = (if has_header { header[..] } else { "" }) + sim.one_of(["", "", "\""])
  text = start + row + sim.one_of(["", "\n", "\"\r\n"])
  expect refusal_in_own_size(text, is_piped).starts_with(if has_header { "2: " } else { "1: " })
}

test "and so is one that's a valid header with a very long heading" {
  text = header.trim() + ",note" + run_together("p;12345;") + each("", "\n")
  expect refusal_in_own_size(text, each(false, true)) == "1: the book has no policy rows"
}
