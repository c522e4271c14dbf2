// The books that get no report, and what's said of them.
import sim
import server/scenarios { CommandResult, run_command }
import /src/fixtures { zero_byte }
import /src/generate
import /src/main {
  cancelled_header, columns, first_quarter, january, no_rows, printed, refused, sample,
  two_policies, usual_header, with_tool,
}
import /src/plain

// Both reports refuse the book by both methods, from a file and from a pipe.
fn expect_bad_book(book: Str, options: Str, message: Str) {
  with_tool(() => {
    scenarios.write_file("bad.csv", book)
    for name in ["policies", "portfolios", "portfolios --combined"] {
      for method in ["running-total", "day-by-day"] {
        command = "{name} {first_quarter} --method {method} {options}"
        expect run_command("{command} bad.csv") == refused(1, message)
        expect run_command("{command} -", book) == refused(1, message)
      }
    }
  })
}

// ## Bad headers
test "portfolio and Portfolio in one header are a repeat" with scenarios {
  input = "policy,portfolio,Portfolio,premium_cents,effective,expiry\n"
    + "H-1,home,auto,120000,2026-01-01,2027-01-01\n"
  with_tool(() => {
    expect run_command("portfolios - {january}", input)
      == refused(1, "line 1: the header has more than one column named portfolio")
  })
}

test "cancellations under a slightly different heading mean no report" with scenarios {
  heading = each("Cancel_Date", "cancelled\t", "cancelled\u{a0}")
  expect_bad_book(
    "{usual_header.trim()},{heading}\nH-1,home,120000,2026-01-01,2027-01-01,2026-02-15\n",
    each("", "--expect-rows 1 --expect-cents 120000"),
    "line 1: the header has \"{heading}\", but no column named cancelled",
  )
}

// ## Bad rows
test "a bad row means no report at all" with scenarios {
  with_tool(() => {
    expect run_command(
      "policies - --from 2026-01-01 --to 2026-01-31",
      sample + "\nX,home,1,2026-01-01,2026-01-01",
    ) == refused(1, "line 5: expiry must be later than effective")
  })
}

test "a cancellation outside its policy's term means no report" with scenarios {
  command = "{each("policies", "portfolios")} - {january} {each("", "--roll-forward")}"
  input = cancelled_header
    + "A-1,auto,100,2026-01-30,2026-02-02,2026-02-02\n"
    + "A-2,auto,100,2026-01-30,2026-02-02,{each("2026-02-03", "2026-01-29")}\n"
  with_tool(() => {
    expect run_command(command, input)
      == refused(1, "line 3: cancelled must be a date from effective through expiry")
  })
}

// ## Zero bytes
test "zero bytes in an id mean no report" with scenarios {
  expect_bad_book(two_policies.replace("A-2", "A-" + "\u{0}".repeat(8)), "", "line 3: {zero_byte}")
}

test "a zero byte in a heading that's ignored is reported on the header's own line" with scenarios {
  header = "\n\n{usual_header.trim()},no\u{0}te\n"
  expect_bad_book(header + "H-1,home,120000,2026-01-01,2027-01-01,x\n", "", "line 3: {zero_byte}")
}

test "a zeroed block can't join two rows and drop those between them" with scenarios {
  var bytes = generate.book_bytes(10_000, seed: 1)
  bytes[57_344..61_440].fill(0)
  line = 1 + bytes[..57_344].count(byte => byte == '\n')
  expect_bad_book(bytes.utf8_lossy(), "", "line {line}: {zero_byte}")
}

// ## Books with no rows
test "a header alone is a bad book, even with --expect-cents" with scenarios {
  blank = each("", "\n\r\n")
  totals = each("", "--expect-cents 0", "--expect-cents 5")
  expect_bad_book("{blank}{usual_header}{blank}", totals, no_rows)
}

test "a book that has lost its line feeds doesn't pass for an empty one" with scenarios {
  text = each(
    "policy,premium_cents,effective,expiry,portfolio H-1,120000,2026-01-01,2027-01-01,home\n",
    "{usual_header.trim()},agent\u{85}H-1,home,120000,2026-01-01,2027-01-01,Lee\u{85}",
  )

  expect_bad_book(text, "", no_rows)
}

test "no book is reported once its line feeds are lost, whatever takes their place" (size: u8)
    with scenarios {
  text = plain.any_book(size % 4).utf8_lossy()
  ending = sim.one_of(["", " ", "\t", ",", "\u{85}", "\u{2028}"])
  input = text.replace("\r", "").replace("\n", ending) + sim.one_of(["", "\n", "\r\n\n"])
  command = "{sim.one_of(["policies", "portfolios"])} - {january}"
  totals = sim.one_of(["", "--expect-cents 0", "--expect-rows 1"])
  with_tool(() => {
    result = run_command("{command} {totals}", input)
    expect result.exit_code == 1 and result.stdout == ""
  })
}

test "a header's own fault is reported before its lack of rows" with scenarios {
  expect_bad_book(
    cancelled_header.trim() + " H-1,home,120000,2026-01-01,2027-01-01,",
    each("", "--expect-rows 0"),
    "line 1: the header has \"cancelled H-1\", but no column named cancelled",
  )
}

test "--expect-rows 0 gives an empty book's report" with scenarios {
  command = "portfolios - {first_quarter} --combined --by range --expect-rows 0"
  with_tool(() => {
    expect run_command(command, usual_header + "\n")
      == printed(["portfolio,{columns}", "all,2026-01-01,2026-03-31,0,0,0,0"])
  })
}

// ## Control totals
test "a book that's cut short is refused, with a line for each total that differs" with scenarios {
  command = "{each("policies", "portfolios")} - {january}"
  input = "policy,effective,expiry,premium_cents\n"
    + "H-1,2026-01-01,2027-01-01,120000\nH-2,2026-01-01,2027-01-01,120"
  rows = refused(1, "rows: expected 3, found 2")
  cents = refused(1, "premium_cents: expected 240000, found 120120")
  with_tool(() => {
    expect run_command("{command} --expect-rows 3", input) == rows
    expect run_command("{command} --expect-rows 2 --expect-cents 240000", input) == cents
    expect run_command("{command} --expect-cents 240000 --expect-rows 3", input)
      == CommandResult { exit_code: 1, stderr: rows.stderr + cents.stderr }

    expect run_command(command, input).exit_code == 0
  })
}

test "totals leave out blank lines, take in every date, and may pass any premium" with scenarios {
  input = "policy,portfolio,premium_cents,effective,expiry\n"
    + "\"M\n1\",marine,9223372036854775807,2026-01-31,2026-02-02\n\n"
    + "M-2,marine,9223372036854775807,2030-01-01,2030-01-02\nA-3,auto,100,2026-01-30,2026-02-02"
  command = "portfolios - {january}"
  with_tool(() => {
    expect run_command("{command} --expect-rows 3 --expect-cents 18446744073709551714", input)
      == printed([
        "portfolio,{columns}",
        "auto,2026-01-01,2026-01-31,100,67,67,33",
        "marine,2026-01-01,2026-01-31,18446744073709551614,4611686018427387904,"
          + "4611686018427387904,13835058055282163710",
      ])

    // The first is right in its low 64 bits, and the second in its low 128.
    for cents in ["98", "340282366920938463481821351505477763170"] {
      expect run_command("{command} --expect-cents {cents}", input)
        == refused(1, "premium_cents: expected {cents}, found 18446744073709551714")
    }

    expect run_command("{command} --expect-rows 4", input)
      == refused(1, "rows: expected 4, found 3")
  })
}

test "a book with no policies has totals of 0" with scenarios {
  name = each("policies", "portfolios")
  input = "policy,premium_cents,effective,expiry\n"
  with_tool(() => {
    expect run_command("{name} - {january} --expect-rows 0 --expect-cents 0", input).exit_code == 0
    expect run_command("{name} - {january} --expect-rows 1", input)
      == refused(1, "rows: expected 1, found 0")
    expect run_command("{name} book.csv {january} --expect-cents 0")
      == refused(1, "premium_cents: expected 0, found 125100")
  })
}

test "a bad book is reported in place of its totals" with scenarios {
  command = "{each("policies", "portfolios")} - {january} --expect-rows 5 --expect-cents 1"
  input = "policy,premium_cents,effective,expiry\n"
    + "H-1,120000,2026-01-01,2027-01-01\nH-2,120000,2026-01-01,2027-0"
  with_tool(() => {
    expect run_command(command, input)
      == refused(1, "line 3: expiry must be a real date, written as YYYY-MM-DD")
  })
}
