// Tests how a book's columns are found, by reading whole books.
import sim
import ./book { header, parse, refusal }
import ./plain { Row }
import ./policy { Policy }

const column_names: List<Text> = ["policy", "premium_cents", "effective", "expiry", "portfolio"]

// A heading for this column, with any capitals, spaces around it and quotes.
fn any_heading(name: Str) -> Text {
  var heading = " ".repeat(Sim.below(3))
  for byte in name.bytes {
    heading.push_char(Char(sim.one_of([byte, byte.upper_ascii()])))
  }

  heading.add(" ".repeat(Sim.below(3)))
  if Sim.below(4) == 1 { "\"{heading}\"" } else { heading }
}

// ## The columns that are read
test "columns are found by name, and others are ignored" {
  text = "\u{feff}expiry,agent,portfolio,effective,policy,premium_cents\r\n"
    + "1970-01-04,Ann,home,1970-01-01,\"a,\n\"\"1\",100\r\n\r\n"
    + "1970-01-01,Bo,auto,1969-12-31,b,0"
  expect parse(text) == [
    Row {
      id: "a,\n\"1",
      portfolio: "home",
      policy: Policy { premium: 100, effective: 0, expiry: 3 },
    },
    Row { id: "b", portfolio: "auto", policy: Policy { premium: 0, effective: -1, expiry: 0 } },
  ]
}

test "a column is read however its heading is written, and can't come twice" (swaps: [u8; 5]) {
  var headings = column_names.map(name => any_heading(name))
  var cells: List<Text> = [" A ", "100", "1970-01-01", "1970-01-04", " Home "]
  for at, other in swaps {
    headings.swap(at, other % 5)
    cells.swap(at, other % 5)
  }

  start = sim.one_of(["", "\u{feff}"]) + headings.join(",")
  expect parse("{start}\r\n{cells.join(",")}") == [
    Row {
      id: " A ",
      portfolio: " Home ",
      policy: Policy { premium: 100, effective: 0, expiry: 3 },
    },
  ]

  name = sim.one_of(column_names)
  expect refusal("{start},{any_heading(name)}")
    == "1: the header has more than one column named {name}"
}

test "a heading that differs in any other way is another column's" {
  other = each("port folio", "portfolios", "\tportfolio", "portfolio\u{a0}", "PORTFOLİO", " ")
  expect parse("{other},{header}home,a,1,1970-01-01,1970-01-02")[0].portfolio == "all"
  expect refusal("policy,premium\u{7f}cents,effective,expiry")
    == "1: the header has no column named premium_cents"
}

test "a column that's read can't come twice" {
  name = each("policy", "portfolio", "premium_cents", "effective", "expiry")
  expect refusal("\n{name},{header.trim()},portfolio")
    == "2: the header has more than one column named {name}"
}

test "a book needs no portfolio column, and no policies if none are expected" {
  expect parse(header + "a,1,1970-01-01,1970-01-02\n").map(entry => entry.portfolio) == ["all"]
  expect parse(header).is_empty()
}

// ## Other columns
test "columns that are ignored may share a name" {
  expect parse("note,note," + header + "x,y,a,1,1970-01-01,1970-01-02\n")
    == parse(header + "a,1,1970-01-01,1970-01-02\n")
}

test "other columns change nothing, whatever they're called and wherever they are" (
  places: List<u8>,
) {
  var names = header.trim().split(',').map(name => "{name}") + ["portfolio"]
  var cells: List<Text> = ["a", "100", "1970-01-01", "1970-01-04", "home"]
  for place in places {
    at = Int(place) % (names.size + 1)
    names.insert(at, sim.one_of(["note", "id", "", "policy_id", "1", "é", "\"a,\n\"\"b\""]))
    cells.insert(at, sim.one_of(["", "7", "2026-01-01", "policy", "\"x,\ny\""]))
  }

  expect parse(names.join(",") + "\n" + cells.join(",") + "\n") == [
    Row { id: "a", portfolio: "home", policy: Policy { premium: 100, effective: 0, expiry: 3 } },
  ]
}

test "a header may have 16,384 columns, and a row no more than its header" {
  extra = ",".repeat(16_380)
  row = "a,1,1970-01-01,1970-01-02{extra}"
  expect parse("{header.trim()}{extra}\n{row}\n{row}").size == 2
  expect refusal("{header.trim()}{extra},\n{row},") == "1: the header has more than 16,384 columns"
  expect refusal("{header.trim()}{extra}\n{row},")
    == "2: a row has a different number of cells than the header"
}

// ## The cancellation column
test "cancelled has two spellings, and only one may be in a header" (_seed: u8) {
  names = ["cancelled", "canceled"]
  start = "{any_heading(sim.one_of(names))},{header.trim()}"
  expect parse("{start}\n1970-01-02,a,100,1970-01-01,1970-01-04")[0].policy.days_cancelled == 2
  expect refusal("{start},{any_heading(sim.one_of(names))}")
    == "1: the header has more than one column named cancelled"
}

test "any heading with cancel in it needs a cancellation column, or else the first is named" (
  _seed: u8,
) {
  [first, second] = List.filled_by(2, _ => {
    word = any_heading("cancel").replace("\"", "")
    sim.one_of(["", "\t", "date_", "é", "can"]) + word + sim.one_of(["", "led\u{a0}", "ed,\non"])
  }) else panic("there are two")

  start = "\"{first}\",{header.trim()},\"{second}\""
  row = "\n,a,100,1970-01-01,1970-01-04,,1970-01-02"
  expect parse("{start},{any_heading("canceled")}{row}")[0].policy.days_cancelled == 2
  expect refusal("{start},terminated{row}")
    == "1: the header has \"{first}\", but no column named cancelled"
}

test "a heading is named as it's written, with any quotes inside it doubled" {
  expect refusal(header.trim() + `,"cancel ""on"""`)
    == `1: the header has "cancel ""on""", but no column named cancelled`
}

test "cancellations under any other name go unnoticed" {
  other = each("terminated", "cance", "can cel", "CANCÉL")
  expect parse("{other},{header}1970-01-02,a,1,1970-01-01,1970-01-04")[0].policy.days_cancelled == 0
}
