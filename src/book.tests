import ./plain { Row }
import ./policy { Policy }

const header = "policy,premium_cents,effective,expiry\n"

fn parse(bytes: [u8], piece_bytes: Size = default_piece_bytes) -> List<Row> {
  in_memory = Source.memory(bytes)
  var book = Book(in_memory, piece_bytes)
  by_core = book.fold(List<(Size, Row)>(), (edit found, piece, entry) => {
    found.push((piece, Row { id: entry.id, portfolio: entry.portfolio, policy: entry.policy }))
  })

  by_core.flatten().sorted_by(each => each.0).map(each => each.1)
}

fn refusal(bytes: [u8], piece_bytes: Size = default_piece_bytes) -> Text {
  _ = parse(bytes, piece_bytes) catch InvalidBook(e) { return "{e.line}: {e.problem.message()}" }
  "accepted"
}

test "columns are found by name, and others are ignored" {
  text = "\u{feff}expiry,agent,portfolio,effective,policy,premium_cents\r\n"
    + "1970-01-04,Ann,home,1970-01-01,\"a,\n\"\"1\",100\r\n\r\n"
    + "1970-01-01,Bo,auto,1969-12-31,b,0"
  expect parse(text) == [
    Row {
      id: "a,\n\"1",
      portfolio: "home",
      policy: Policy { premium: 100, effective: 0, expiry: 3 },
    },
    Row { id: "b", portfolio: "auto", policy: Policy { premium: 0, effective: -1, expiry: 0 } },
  ]
}

test "a book needs no portfolio column, and no policies" {
  expect parse(header + "a,1,1970-01-01,1970-01-02\n").map(entry => entry.portfolio) == ["all"]
  expect parse(header).is_empty()
}

test "a premium is whole cents, and never negative" {
  premium = each("-1", "1.50", "", " 1", "1e3", "9223372036854775808")
  expect refusal(header + "a,{premium},2026-01-01,2027-01-01\n")
    == "2: premium_cents must be a whole number from 0 to 9223372036854775807"
}

test "a term is two real dates, in order" {
  expect refusal(header + "a,1,2026-02-29,2027-01-01")
    == "2: effective must be a real date, written as YYYY-MM-DD"
  expect refusal(header + "\na,1,2026-01-01,1/1/2027")
    == "3: expiry must be a real date, written as YYYY-MM-DD"
  expect refusal(header + "a,1,2026-01-01,{each("2026-01-01", "2025-12-31")}")
    == "2: expiry must be later than effective"
}

test "a file that isn't a book is refused" {
  expect refusal("") == "1: the header has no column named policy"
  expect refusal("policy,premium,effective,expiry")
    == "1: the header has no column named premium_cents"
  expect parse("expiry," + header) fails InvalidBook {
    line: 1,
    problem: :not_csv(:duplicate_column),
  }

  expect parse(header + "a,1,200,2026-01-01,2027-01-01") fails InvalidBook {
    line: 2,
    problem: :not_csv(:wrong_cell_count),
  }

  expect parse(header + "\"a,1") fails InvalidBook { line: 2, problem: :not_csv(:unclosed_quote) }
  expect refusal(concat([header, "\n", [0xff]])) == "3: the text isn't UTF-8"
}

const awkward_book = "\u{feff}\n\r\npolicy,premium_cents,effective,expiry,portfolio\n"
  + "\"a\n\"\"\",100,2026-01-01,2027-01-01,home\r\n\n"
  + "\u{feff}b,5,2026-02-28,2026-03-01,auto\n"
  + ",7,2026-02-28,2026-03-01,home\n"

test "it doesn't matter where a book is cut into pieces" {
  piece_bytes = each(1..awkward_book.size + 2)
  expect parse(awkward_book, piece_bytes).map(row => copy row.id) == ["a\n\"", "\u{feff}b", ""]
  expect parse(awkward_book, piece_bytes).map(row => "{row.portfolio} {row.policy.premium}")
    == ["home 100", "auto 5", "home 7"]
  expect refusal(awkward_book + "c,1,2026-01-01,2026-01-01,home\nd\n", piece_bytes)
    == "9: expiry must be later than effective"
}

test "a damaged book is read or refused in the same way, however it's cut" (
  position: u16,
  new_byte: u8?,
  extra_bytes: u8,
) {
  var bytes = copy awkward_book.bytes
  at = Int(position) % bytes.size
  if new_byte is some(byte) { bytes[at] = byte } else { bytes.truncate(at) }

  piece_bytes = 1 + Int(extra_bytes) % 64
  expect refusal(bytes, piece_bytes) == refusal(bytes)
  expected = plain.read(bytes) catch invalid {
    expect refusal(bytes) == "{invalid.line}: {invalid.problem.message()}"
    return
  }

  expect parse(bytes) == expected and parse(bytes, piece_bytes) == expected
}

test "text that isn't UTF-8 is reported before an earlier problem" {
  start = each("policy\n\n", header + "a\n", header + "\"\n")
  expect refusal(concat([start, "b\n", [0xff], "\n"]), each(1, 3, 100)) == "4: the text isn't UTF-8"
}

test "a header and a row can be far longer than a piece" {
  long = "x\n".repeat(700)
  text = "\"{long}\",{header},{"y".repeat(3000)},1,1970-01-01,1970-01-02\n"
    + ",\"{long}\",2,1970-01-01,1970-01-02"
  expect parse(text, each(50, 1000)) == plain.read(text) and parse(text).size == 2
}
