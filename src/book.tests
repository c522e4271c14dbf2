import big { Nat }
import io
import sim
import system { FakeDisk }
import tasks
import ./control { WrongTotals }
import ./fixtures { zero_byte }
import ./plain { Row }
import ./policy { Policy }

with Fs, Disk, FileInfo, FileControl = FakeDisk.new()

const header = "policy,premium_cents,effective,expiry\n"

// Returns each row's label and policy, in order.
fn read_labeled(bytes: [u8], wanted: Wanted, piece_bytes: Size) -> List<(Text, Policy)> {
  in_memory = Source.memory(bytes)
  book = Book(in_memory, piece_bytes, plain.allowing_empty(bytes))
  by_core = book.fold(wanted, List<(Size, Text, Policy)>(), (edit found, piece, text, batch) => {
    for row in 0..batch.size {
      found.push((piece, batch.labels[row].of(text).utf8_lossy(), batch.policy(row)))
    }
  })

  blank = if wanted is :portfolios and book.columns.portfolio is none { "all" } else { "" }
  by_core.flatten().sorted_by(each => each.0).map(each => (each.1 + blank, each.2))
}

fn parse(bytes: [u8], piece_bytes: Size = default_piece_bytes) -> List<Row> {
  names = read_labeled(bytes, :portfolios, piece_bytes)
  ids = read_labeled(bytes, :ids, piece_bytes)
  List.filled_by(ids.size, at => {
    (cell, policy) = ids[at]
    expect policy == names[at].1
    id = if cell.starts_with("\"") {
      cell[1..cell.size - 1].replace("\"\"", "\"")
    } else {
      copy cell
    }

    Row { id, portfolio: names[at].0, policy }
  })
}

fn words_for(invalid: InvalidBook) -> Text { "{invalid.line}: {invalid.problem.message()}" }

fn outcome_of(read: fn() fails InvalidBook | WrongTotals | io.Error) -> Text {
  read() catch InvalidBook(e) { return words_for(e) }
  "accepted"
}

// What's said of a book, which is the same whether it's folded or only checked.
fn refusal(bytes: [u8], piece_bytes: Size = default_piece_bytes) -> Text {
  (in_memory, expected) = (Source.memory(bytes), plain.allowing_empty(bytes))
  words = outcome_of(() => { _ = parse(bytes, piece_bytes) })
  expect outcome_of(() => { _ = Book(in_memory, piece_bytes, expected).check() }) == words
  words
}

test "columns are found by name, and others are ignored" {
  text = "\u{feff}expiry,agent,portfolio,effective,policy,premium_cents\r\n"
    + "1970-01-04,Ann,home,1970-01-01,\"a,\n\"\"1\",100\r\n\r\n"
    + "1970-01-01,Bo,auto,1969-12-31,b,0"
  expect parse(text) == [
    Row {
      id: "a,\n\"1",
      portfolio: "home",
      policy: Policy { premium: 100, effective: 0, expiry: 3 },
    },
    Row { id: "b", portfolio: "auto", policy: Policy { premium: 0, effective: -1, expiry: 0 } },
  ]
}

test "a doubled quote in a portfolio's name is one quote" {
  expect parse("portfolio,{header}\"a\"\"\"\"b\",p,1,1970-01-01,1970-01-02")[0].portfolio
    == "a\"\"b"
}

test "columns that are ignored may share a name" {
  expect parse("note,note," + header + "x,y,a,1,1970-01-01,1970-01-02\n")
    == parse(header + "a,1,1970-01-01,1970-01-02\n")
}

test "other columns change nothing, whatever they're called and wherever they are" (
  places: List<u8>,
) {
  var names = header.trim().split(',').map(name => "{name}") + ["portfolio"]
  var cells: List<Text> = ["a", "100", "1970-01-01", "1970-01-04", "home"]
  for place in places {
    at = Int(place) % (names.size + 1)
    names.insert(at, sim.one_of(["note", "id", "", "policy_id", "1", "é", "\"a,\n\"\"b\""]))
    cells.insert(at, sim.one_of(["", "7", "2026-01-01", "policy", "\"x,\ny\""]))
  }

  expect parse(names.join(",") + "\n" + cells.join(",") + "\n") == [
    Row { id: "a", portfolio: "home", policy: Policy { premium: 100, effective: 0, expiry: 3 } },
  ]
}

const column_names: List<Text> = ["policy", "premium_cents", "effective", "expiry", "portfolio"]

// A heading for this column, with any capitals, spaces around it and quotes.
fn any_heading(name: Str) -> Text {
  var heading = " ".repeat(Sim.below(3))
  for byte in name.bytes {
    heading.push_char(Char(sim.one_of([byte, byte.upper_ascii()])))
  }

  heading.add(" ".repeat(Sim.below(3)))
  if Sim.below(4) == 1 { "\"{heading}\"" } else { heading }
}

test "a column is read however its heading is written, and can't come twice" (swaps: [u8; 5]) {
  var headings = column_names.map(name => any_heading(name))
  var cells: List<Text> = [" A ", "100", "1970-01-01", "1970-01-04", " Home "]
  for at, other in swaps {
    headings.swap(at, other % 5)
    cells.swap(at, other % 5)
  }

  start = sim.one_of(["", "\u{feff}"]) + headings.join(",")
  expect parse("{start}\r\n{cells.join(",")}") == [
    Row {
      id: " A ",
      portfolio: " Home ",
      policy: Policy { premium: 100, effective: 0, expiry: 3 },
    },
  ]

  name = sim.one_of(column_names)
  expect refusal("{start},{any_heading(name)}")
    == "1: the header has more than one column named {name}"
}

test "a heading that differs in any other way is another column's" {
  other = each("port folio", "portfolios", "\tportfolio", "portfolio\u{a0}", "PORTFOLİO", " ")
  expect parse("{other},{header}home,a,1,1970-01-01,1970-01-02")[0].portfolio == "all"
  expect refusal("policy,premium\u{7f}cents,effective,expiry")
    == "1: the header has no column named premium_cents"
}

test "a book needs no portfolio column, and no policies if none are expected" {
  expect parse(header + "a,1,1970-01-01,1970-01-02\n").map(entry => entry.portfolio) == ["all"]
  expect parse(header).is_empty()
}

test "a premium is whole cents, and never negative" {
  premium = each("-1", "1.50", "", " 1", "1e3", "9223372036854775808")
  expect refusal(header + "a,{premium},2026-01-01,2027-01-01\n")
    == "2: premium_cents must be a whole number from 0 to 9223372036854775807"
}

test "a term is two real dates, in order" {
  expect refusal(header + "a,1,2026-02-29,2027-01-01")
    == "2: effective must be a real date, written as YYYY-MM-DD"
  expect refusal(header + "\na,1,2026-01-01,1/1/2027")
    == "3: expiry must be a real date, written as YYYY-MM-DD"
  expect refusal(header + "a,1,2026-01-01,{each("2026-01-01", "2025-12-31")}")
    == "2: expiry must be later than effective"
}

const cancelled_header = "policy,premium_cents,effective,expiry,cancelled\n"

test "a cancellation is empty, or a date from the effective date through the expiry date" {
  quote = each("", "\"")
  start = cancelled_header + "a,100,1970-01-02,1970-01-05,"
  for (cell, days) in [("", 0), ("1970-01-02", 3), ("1970-01-04", 1), ("1970-01-05", 0)] {
    expect parse("{start}{quote}{cell}{quote}\n")[0].policy
      == Policy { premium: 100, effective: 1, expiry: 4, days_cancelled: days }
  }

  for cell in ["1970-01-01", "1970-01-06", "0000-01-01", "9999-12-31"] {
    text = "{start}{quote}{cell}{quote}\n"
    expect refusal(text) == "2: cancelled must be a date from effective through expiry"
    expect_plain_reading(text)
  }

  for cell in [" ", "no", "0", "1970-01-03 ", "1970-1-3", "1970-02-30"] {
    text = "{start}{quote}{cell}{quote}\n"
    expect refusal(text) == "2: cancelled must be a real date, written as YYYY-MM-DD"
    expect_plain_reading(text)
  }
}

test "cancelled has two spellings, and only one may be in a header" (_seed: u8) {
  names = ["cancelled", "canceled"]
  start = "{any_heading(sim.one_of(names))},{header.trim()}"
  expect parse("{start}\n1970-01-02,a,100,1970-01-01,1970-01-04")[0].policy.days_cancelled == 2
  expect refusal("{start},{any_heading(sim.one_of(names))}")
    == "1: the header has more than one column named cancelled"
}

test "any heading with cancel in it needs a cancellation column, or else the first is named" (
  _seed: u8,
) {
  [first, second] = List.filled_by(2, _ => {
    word = any_heading("cancel").replace("\"", "")
    sim.one_of(["", "\t", "date_", "é", "can"]) + word + sim.one_of(["", "led\u{a0}", "ed,\non"])
  }) else panic("there are two")

  start = "\"{first}\",{header.trim()},\"{second}\""
  row = "\n,a,100,1970-01-01,1970-01-04,,1970-01-02"
  expect parse("{start},{any_heading("canceled")}{row}")[0].policy.days_cancelled == 2
  expect refusal("{start},terminated{row}")
    == "1: the header has \"{first}\", but no column named cancelled"
}

test "a heading is named as it's written, with any quotes inside it doubled" {
  expect refusal(header.trim() + `,"cancel ""on"""`)
    == `1: the header has "cancel ""on""", but no column named cancelled`
}

test "cancellations under any other name go unnoticed" {
  other = each("terminated", "cance", "can cel", "CANCÉL")
  expect parse("{other},{header}1970-01-02,a,1,1970-01-01,1970-01-04")[0].policy.days_cancelled == 0
}

test "a cancellation isn't carried over to the same row of the next batch" {
  row = "p,100,2026-01-01,2027-01-01,"
  text = cancelled_header + "{row}2026-02-01\n".repeat(256) + "{row}\n".repeat(300)
  expect_plain_reading(text)
}

test "a column that's read can't come twice" {
  name = each("policy", "portfolio", "premium_cents", "effective", "expiry")
  expect refusal("\n{name},{header.trim()},portfolio")
    == "2: the header has more than one column named {name}"
}

test "a header may have 16,384 columns, and a row no more than its header" {
  extra = ",".repeat(16_380)
  row = "a,1,1970-01-01,1970-01-02{extra}"
  expect parse("{header.trim()}{extra}\n{row}\n{row}").size == 2
  expect refusal("{header.trim()}{extra},\n{row},") == "1: the header has more than 16,384 columns"
  expect refusal("{header.trim()}{extra}\n{row},")
    == "2: a row has a different number of cells than the header"
}

test "a file that isn't a book is refused" {
  expect refusal(each("", "\n\n")) == "1: the header has no column named policy"
  expect refusal("policy,premium,effective,expiry")
    == "1: the header has no column named premium_cents"
  expect parse(header + "a,1,200,2026-01-01,2027-01-01") fails InvalidBook {
    line: 2,
    problem: :not_csv(:wrong_cell_count),
  }

  expect parse(header + "\"a,1") fails InvalidBook { line: 2, problem: :not_csv(:unclosed_quote) }
  expect refusal(concat([header, "\n", [0xff]])) == "3: the text isn't UTF-8"
}

const awkward_book = "\u{feff}\n\r\npolicy,premium_cents,effective,expiry,portfolio\n"
  + "\"a\n\"\"\",100,2026-01-01,2027-01-01,home\r\n\n"
  + "\u{feff}b,5,2026-02-28,2026-03-01,auto\n"
  + ",7,2026-02-28,2026-03-01,home\n"

test "it doesn't matter where a book is cut into pieces" {
  piece_bytes = each(1..awkward_book.size + 2)
  expect parse(awkward_book, piece_bytes).map(row => copy row.id) == ["a\n\"", "\u{feff}b", ""]
  expect parse(awkward_book, piece_bytes).map(row => "{row.portfolio} {row.policy.premium}")
    == ["home 100", "auto 5", "home 7"]
  expect refusal(awkward_book + "c,1,2026-01-01,2026-01-01,home\nd\n", piece_bytes)
    == "9: expiry must be later than effective"
}

test "a damaged book is read or refused in the same way, however it's cut" (
  position: u16,
  new_byte: u8?,
  extra_bytes: u8,
) {
  var bytes = copy awkward_book.bytes
  at = Int(position) % bytes.size
  if new_byte is some(byte) { bytes[at] = byte } else { bytes.truncate(at) }

  piece_bytes = 1 + Int(extra_bytes) % 64
  expect refusal(bytes, piece_bytes) == refusal(bytes)
  expected = plain.read(bytes) catch invalid {
    expect refusal(bytes) == words_for(invalid)
    return
  }

  expect parse(bytes) == expected and parse(bytes, piece_bytes) == expected
}

test "a zero byte at any place makes its row bad, or the header, however the book is cut" {
  text = awkward_book.replace("portfolio", "\"note\"")
  piece_bytes = each(1, 40, default_piece_bytes)
  for at in 0..=text.size {
    before = text.slice(0, at) else continue  // It's inside a character.
    line = 1 + before.count("\n")
    row_line = if line == 5 { 4 } else { line }  // That row has two lines.
    expect refusal(before + "\u{0}" + text[at..], piece_bytes) == "{row_line}: {zero_byte}"
  }
}

test "no book passes once any part of it has been zeroed" (size: u8) {
  var bytes = plain.any_book(1 + size % 64)
  start = Sim.below(bytes.size)
  end = min(start + 1 + Sim.below(sim.one_of([1, 10, 200])), bytes.size)
  bytes[start..end].fill(0)
  piece_bytes = sim.one_of([1 << 20, 200])
  expect refusal(bytes, piece_bytes) != "accepted"
  expect_plain_reading(bytes, piece_bytes)
}

test "the first bad row is reported, whether or not it's the one with the zero byte" {
  (bad, message) = each(
    ("a,1,2026-01-01,2026-01-01\n", "expiry must be later than effective"),
    ("\"a,1,2026-01-01,2027-01-01\n", "a quote isn't closed"),
  )

  zeroed = "\u{0},1,2026-01-01,2027-01-01\n"
  piece_bytes = each(1, default_piece_bytes)
  expect refusal(header + bad + zeroed, piece_bytes) == "2: {message}"
  expect refusal(header + zeroed + bad, piece_bytes) == "2: {zero_byte}"
}

test "text that isn't UTF-8 is reported before an earlier problem" {
  start = each("policy\n\n", header + "a\n", header + "\"\n")
  expect refusal(concat([start, "b\n", [0xff], "\n"]), each(1, 3, 100)) == "4: the text isn't UTF-8"
}

test "a header and a row can be far longer than a piece" {
  long = "x\n".repeat(700)
  text = "\"{long}\",{header},{"y".repeat(3000)},1,1970-01-01,1970-01-02\n"
    + ",\"{long}\",2,1970-01-01,1970-01-02"
  expect parse(text, each(50, 1000)) == plain.read(text) and parse(text).size == 2
}

test "a row that's too long to be copied is read like any other, and so are those around it" {
  short = "a,1,1970-01-01,1970-01-02\n"
  text = header + short + "y".repeat(1 << 20) + short.trim() + each("", "\n", "\n{short}", "\nb")
  expect_plain_reading(text)
}

fn expect_plain_reading(bytes: [u8], piece_bytes: Size = default_piece_bytes) {
  expected = plain.read(bytes) catch invalid {
    expect refusal(bytes, piece_bytes) == words_for(invalid)
    return
  }

  expect parse(bytes, piece_bytes) == expected
  in_memory = Source.memory(bytes)
  _ = Book(in_memory, piece_bytes, plain.allowing_empty(bytes)).check()
  if expected.is_empty() {
    expect Book(in_memory, piece_bytes).check() fails InvalidBook { line: 1, problem: :no_rows }
  }
}

test "generated books are read or refused as the plain reader does" (size: u8, flaws: u8) {
  var bytes = plain.any_book(size % 32)
  for _ in 0..flaws % 3 { plain.damage(edit bytes) }
  trace(bytes.utf8_lossy())
  expect_plain_reading(bytes, sim.one_of([1 << 20, 200]))
}

// What's said of a book that's expected to have these totals.
fn wrong_totals(
  bytes: [u8],
  wanted: Wanted,
  piece_bytes: Size,
  rows: Int,
  cents: i128,
) -> List<Text> {
  in_memory = Source.memory(bytes)
  expected = Expected { rows: Nat.parse_decimal("{rows}"), cents: Nat.parse_decimal("{cents}") }
  book = Book(in_memory, piece_bytes, expected)
  _ = book.fold(wanted, (), (edit _, _, _, _) => {}) catch WrongTotals(e) { return e.messages }
  []
}

test "a book passes with just the plain reader's totals, however it's cut" (size: u8) {
  bytes = plain.any_book(size % 64)
  premiums = plain.read(bytes).map(row => i128(row.policy.premium))
  (count, cents) = (premiums.size, premiums.sum())
  wanted = sim.one_of(Wanted.all)
  piece_bytes = sim.one_of([1 << 20, 200, 7])
  expect wrong_totals(bytes, wanted, piece_bytes, count, cents).is_empty()
  expect wrong_totals(bytes, wanted, piece_bytes, count + 1, cents + 1) == [
    "rows: expected {count + 1}, found {count}",
    "premium_cents: expected {cents + 1}, found {cents}",
  ]
}

test "cores that work at the same time count each row once, though the book is cut again" {
  simulate(() => {
    expect wrong_totals(awkward_book, :nothing, 20, 3, 112).is_empty()
  })
}

test "no book that has lost a row or a digit passes for the whole one" {
  text = "policy,effective,expiry,premium_cents\n"
    + "a,2026-01-01,2027-01-01,120000\n\"b\nc\",2026-01-01,2027-01-01,0\nd,2026-01-01,2027-01-01,15"
  for size in 0..text.size {
    messages = wrong_totals(text[..size], :nothing, 40, 3, 120_015) catch InvalidBook(_) {
      continue
    }

    expect not messages.is_empty()
  }
}

test "a bad row is found in any batch of a piece" {
  row = each(0, 255, 256, 257, 599)
  good = "p,home,12345,2026-01-01,2027-01-01\n"
  other = each("p,home,1,2026-01-01,2026-01-01\n", "\"p\",home,1,2026-01-01,2026-01-02\n")
  text = "policy,portfolio,premium_cents,effective,expiry\n"
    + good.repeat(row)
    + other
    + good.repeat(599 - row)
  expect_plain_reading(text)
}

test "every change to one byte of a row is read or refused as the plain reader does" {
  ending = each("\n", "\r\n")
  (heading, cell) = each(("", ""), (",cancelled", ","), (",cancelled", ",2026-10-11"))
  start = "policy,portfolio,premium_cents,effective,expiry{heading}{ending}"
  row = "p,h,105,2026-01-11,2026-11-21{cell}{ending}"
  for at in start.size + row.size..start.size + 2 * row.size {
    for byte in concat([",\n\r\"-/03:", [0, 0x80, 0xb5]]) {
      var bytes = (start + row.repeat(3)).into_bytes()
      bytes[at] = byte
      expect_plain_reading(bytes)
    }
  }
}

// What a check may take beyond the book's own size. The books below are of one to three megabytes.
const spare_bytes = 700_000

// Checks a book from a file, or held as a pipe's is, and is stopped if that takes too much memory.
fn refusal_in_own_size(bytes: [u8], is_piped: Bool) -> Text {
  io.save("book.csv", bytes)
  file = source.open("book.csv")
  tasks.isolated(tasks.Limits { memory: bytes.size + spare_bytes }, f: () => outcome_of(() => {
    if is_piped {
      held = Source.memory(bytes)
      _ = Book(held).check()
    } else {
      _ = Book(file).check()
    }
  }))
}

const long_book = header + "p,12345,2026-01-01,2027-01-01\n".repeat(40_000)

test "a book whose lines end in a bare CR is refused without using up memory" {
  expect refusal_in_own_size(long_book.replace("\n", "\r"), is_piped: each(false, true))
    == words_for(InvalidBook { line: 1, problem: :not_csv(:bare_cr) })
}

// One wrong character can hide where every later row ends, in the header or in a row.
test "a long book needs little more memory than its size, whatever is wrong near its start" (
  position: u8,
  is_inserted: Bool,
) {
  set_time_limit(120s)
  ending = sim.one_of(["\n", "\n", "\r\n", "\r"])
  separator = sim.one_of([",", ",", ";", "\t"])
  var bytes = long_book.replace("\n", ending).replace(",", separator).into_bytes()
  at = Int(position) % (2 * header.size)
  byte = u8(sim.one_of([34, 34, 44, 10, 13, 255, Sim.below(256)]))
  if is_inserted { bytes.insert(at, byte) } else { bytes[at] = byte }

  found = refusal_in_own_size(bytes, is_piped: true)
  _ = plain.read(bytes) catch invalid {
    expect found == words_for(invalid)
    return
  }

  expect found == "accepted"
}

// Three megabytes of rows that have lost their line feeds.
fn run_together(row: Str) -> Text { row.repeat(3_000_000 / row.size) }

test "a book with no line feeds is refused in about its own size" {
  (start, message) = each(
    (header.trim(), "1: the header has more than 16,384 columns"),
    (header[..], "2: a row has a different number of cells than the header"),
  )

  text = start + run_together("p,12345,2026-01-01,2027-01-01")
  expect refusal_in_own_size(text, is_piped: each(false, true)) == message
}

// The one long row has many cells, or a few long ones, or is a single cell.
test "so is any book that's one long row, whatever its cells and however it ends" (
  is_piped: Bool,
  has_header: Bool,
) {
  set_time_limit(120s)
  cell = sim.one_of(["", "p", "Cancel", "\"a\"\"b\"", "x".repeat(5000)])
  row = run_together(cell + sim.one_of([",", ",", ";", "\t"]))
  start = (if has_header { header[..] } else { "" }) + sim.one_of(["", "", "\""])
  text = start + row + sim.one_of(["", "\n", "\"\r\n"])
  expect refusal_in_own_size(text, is_piped).starts_with(if has_header { "2: " } else { "1: " })
}

test "and so is one that's a valid header with a very long heading" {
  text = header.trim() + ",note" + run_together("p;12345;") + each("", "\n")
  expect refusal_in_own_size(text, each(false, true)) == "1: the book has no policy rows"
}
