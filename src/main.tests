// These tests run the real main on a simulated machine.
import server/scenarios { CommandResult, run_command, start_command }

pub const sample = """
  policy,portfolio,premium_cents,effective,expiry
  H-1,home,120000,2026-01-01,2027-01-01
  "A,2",auto,100,2026-01-30,2026-02-02
  H-3,home,5000,2026-03-01,2026-04-01
  """

pub const columns = "from,to,written_cents,earned_cents,earned_to_date_cents,unearned_cents"

pub const reserve_columns =
  "from,to,opening_cents,new_cents,returned_cents,earned_cents,closing_cents,advance_cents"

pub const january = "--from 2026-01-01 --to 2026-01-31"

pub fn with_tool(scene: fn()) {
  scenarios.run(main, autostart: false, files: [("book.csv", sample)], scene)
}

pub fn printed(lines: [Str]) -> CommandResult { CommandResult { stdout: lines.join("\n") + "\n" } }

pub fn refused(exit_code: u8, message: Str) -> CommandResult {
  CommandResult { exit_code, stderr: "earn: {message}\n" }
}

test "each policy has a row for the range" with scenarios {
  method = each("", "--method running-total", "--method day-by-day")
  with_tool(() => {
    expect run_command("policies book.csv --from 2026-02-01 --to 2026-02-28 {method}") == printed([
      "policy,{columns}",
      "H-1,2026-02-01,2026-02-28,120000,9212,19411,100589",
      "\"A,2\",2026-02-01,2026-02-28,100,33,100,0",
      "H-3,2026-02-01,2026-02-28,5000,0,0,5000",
    ])
  })
}

test "a policy can have a row for each as-of date" with scenarios {
  input = "policy,premium_cents,effective,expiry\nP,100,2028-02-28,2028-03-02\n"
  with_tool(() => {
    expect run_command("policies - --from 2028-02-27 --to 2028-03-02 --by day", input) == printed([
      "policy,{columns}",
      "P,2028-02-27,2028-02-27,100,0,0,100",
      "P,2028-02-28,2028-02-28,100,34,34,66",
      "P,2028-02-29,2028-02-29,100,33,67,33",
      "P,2028-03-01,2028-03-01,100,33,100,0",
      "P,2028-03-02,2028-03-02,100,0,100,0",
    ])
  })
}

test "portfolios are rolled up by month, in order of name" with scenarios {
  method = each("running-total", "day-by-day")
  with_tool(() => {
    expect run_command("portfolios book.csv --from 2026-01-31 --to 2026-03-10 --method {method}")
      == printed([
        "portfolio,{columns}",
        "auto,2026-01-31,2026-01-31,100,33,67,33",
        "auto,2026-02-01,2026-02-28,100,33,100,0",
        "auto,2026-03-01,2026-03-10,100,0,100,0",
        "home,2026-01-31,2026-01-31,125000,329,10199,114801",
        "home,2026-02-01,2026-02-28,125000,9212,19411,105589",
        "home,2026-03-01,2026-03-10,125000,4909,24320,100680",
      ])
  })
}

test "a whole book earns all of its premium in the end" with scenarios {
  with_tool(() => {
    expect run_command(
      "portfolios book.csv --from 2026-01-01 --to 2026-12-31 --by range --combined"
    ) == printed(["portfolio,{columns}", "all,2026-01-01,2026-12-31,125100,125100,125100,0"])
  })
}

test "a column headed Portfolio gives the portfolios" with scenarios {
  input = "policy,Portfolio,premium_cents,effective,expiry\n"
    + "H-1,home,120000,2026-01-01,2027-01-01\nA-2,auto,100,2026-01-30,2026-02-02\n"
    + "H-3,Home,31,2026-01-01,2026-02-01\n"
  with_tool(() => {
    expect run_command("portfolios - {january}", input) == printed([
      "portfolio,{columns}",
      "Home,2026-01-01,2026-01-31,31,31,31,0",
      "auto,2026-01-01,2026-01-31,100,67,67,33",
      "home,2026-01-01,2026-01-31,120000,10199,10199,109801",
    ])
  })
}

test "headings may have capitals and spaces, but ids keep theirs" with scenarios {
  input = "POLICY, Premium_Cents ,\"Effective\",expiry ,policy id\n"
    + " A-2,100,2026-01-30,2026-02-02,x\n".repeat(2)
  options = "--expect-rows 2 --expect-cents 200 --method day-by-day"
  row = " A-2,2026-01-01,2026-01-31,100,67,67,33"
  with_tool(() => {
    expect run_command("policies - {january} {options}", input)
      == printed(["policy,{columns}", "{row}", "{row}"])
  })
}

pub const cancelled_header = "policy,portfolio,premium_cents,effective,expiry,cancelled\n"

pub const first_quarter = "--from 2026-01-01 --to 2026-03-31"

const book_with_cancellations = cancelled_header
  + "H-1,home,120000,2026-01-01,2027-01-01,2026-02-15\nH-2,home,36500,2025-07-01,2026-07-01,\n"
  + "H-3,home,73000,2026-03-01,2027-03-01,\nA-1,auto,100,2026-01-30,2026-02-02,2026-02-01\n"

test "a return comes off written premium, but not off the control total" with scenarios {
  command = "portfolios - {first_quarter} --expect-rows 4 --expect-cents 229600"
  with_tool(() => {
    expect run_command(command, book_with_cancellations) == printed([
      "portfolio,{columns}",
      "auto,2026-01-01,2026-01-31,100,67,67,33",
      "auto,2026-02-01,2026-02-28,67,0,67,0",
      "auto,2026-03-01,2026-03-31,67,0,67,0",
      "home,2026-01-01,2026-01-31,229500,13299,31699,197801",
      "home,2026-02-01,2026-02-28,124305,7406,39105,85200",
      "home,2026-03-01,2026-03-31,124305,9300,48405,75900",
    ])
  })
}

const three_days = "--from 2026-01-30 --to 2026-02-01 --by day"

const three_cancellations = cancelled_header
  + "A-1,auto,100,2026-01-30,2026-02-02,2026-02-01\n"
  + "FLAT,auto,500,2026-01-31,2026-07-31,2026-01-31\n"
  + "FULL,auto,5,2026-01-29,2026-02-01,2026-02-01\n"

test "a policy can be cancelled in its term, on its first day or on its expiry" with scenarios {
  with_tool(() => {
    expect run_command("policies - {three_days}", three_cancellations) == printed([
      "policy,{columns}",
      "A-1,2026-01-30,2026-01-30,100,34,34,66",
      "A-1,2026-01-31,2026-01-31,100,33,67,33",
      "A-1,2026-02-01,2026-02-01,67,0,67,0",
      "FLAT,2026-01-30,2026-01-30,500,0,0,500",
      "FLAT,2026-01-31,2026-01-31,0,0,0,0",
      "FLAT,2026-02-01,2026-02-01,0,0,0,0",
      "FULL,2026-01-30,2026-01-30,5,2,4,1",
      "FULL,2026-01-31,2026-01-31,5,1,5,0",
      "FULL,2026-02-01,2026-02-01,5,0,5,0",
    ])
  })
}

test "beside a cancellation column, a heading such as cancel_reason is ignored" with scenarios {
  input = "{usual_header.trim()},cancel_reason,Canceled\n"
    + "H-1,home,120000,2026-01-01,2027-01-01,sold,2026-02-15\n"
    + "A-2,auto,100,2026-01-30,2026-02-02,,\n"
  with_tool(() => {
    expect run_command("policies - {first_quarter}", input) == printed([
      "policy,{columns}",
      "H-1,2026-01-01,2026-03-31,14805,14805,14805,0",
      "A-2,2026-01-01,2026-03-31,100,100,100,0",
    ])
  })
}

test "a portfolio's reserve is rolled forward by month" with scenarios {
  command = "portfolios - {first_quarter} --roll-forward"
  with_tool(() => {
    expect run_command(command, book_with_cancellations) == printed([
      "portfolio,{reserve_columns}",
      "auto,2026-01-01,2026-01-31,0,100,0,67,33,0",
      "auto,2026-02-01,2026-02-28,33,0,33,0,0,0",
      "auto,2026-03-01,2026-03-31,0,0,0,0,0,0",
      "home,2026-01-01,2026-01-31,18100,120000,0,13299,124801,73000",
      "home,2026-02-01,2026-02-28,124801,0,105195,7406,12200,73000",
      "home,2026-03-01,2026-03-31,12200,73000,0,9300,75900,0",
    ])
  })
}

test "a policy cancelled on its effective date is both new and returned that day" with scenarios {
  command = "policies - {three_days} --roll-forward --method {each("day-by-day", "running-total")}"
  with_tool(() => {
    expect run_command(command, three_cancellations) == printed([
      "policy,{reserve_columns}",
      "A-1,2026-01-30,2026-01-30,0,100,0,34,66,0",
      "A-1,2026-01-31,2026-01-31,66,0,0,33,33,0",
      "A-1,2026-02-01,2026-02-01,33,0,33,0,0,0",
      "FLAT,2026-01-30,2026-01-30,0,0,0,0,0,500",
      "FLAT,2026-01-31,2026-01-31,0,500,500,0,0,0",
      "FLAT,2026-02-01,2026-02-01,0,0,0,0,0,0",
      "FULL,2026-01-30,2026-01-30,3,0,0,2,1,0",
      "FULL,2026-01-31,2026-01-31,1,0,0,1,0,0",
      "FULL,2026-02-01,2026-02-01,0,0,0,0,0,0",
    ])
  })
}

test "a roll-forward's figures may pass any premium" with scenarios {
  input = " Canceled ,policy,effective,expiry,premium_cents,portfolio\r\n"
    + "2026-01-02,\"X,1\",2026-01-01,2026-01-03,9223372036854775807,a\r\n"
    + "\"2026-01-01\",X2,2026-01-01,2026-01-03,9223372036854775807,b\r\n"
    + "\"\",X3,2026-01-02,2026-01-04,9223372036854775807,b\r\n"
  command = "portfolios - --from 2025-12-31 --to 2026-01-03 --by day --combined --roll-forward"
  with_tool(() => {
    expect run_command(command, input) == printed([
      "portfolio,{reserve_columns}",
      "all,2025-12-31,2025-12-31,0,0,0,0,0,27670116110564327421",
      "all,2026-01-01,2026-01-01,0,18446744073709551614,9223372036854775807,"
        + "4611686018427387904,4611686018427387903,9223372036854775807",
      "all,2026-01-02,2026-01-02,4611686018427387903,9223372036854775807,4611686018427387903,"
        + "4611686018427387904,4611686018427387903,0",
      "all,2026-01-03,2026-01-03,4611686018427387903,0,0,4611686018427387903,0,0",
    ])
  })
}

test "a roll-forward needs no cancelled column" with scenarios {
  input = "policy,premium_cents,effective,expiry\n"
    + "OLD,900,2025-01-01,2025-04-01\nNOW,36500,2025-07-01,2026-07-01\n"
    + "NEW,3100,2026-01-20,2026-02-20\nNEXT,700,2026-02-01,2026-03-01\n"
  with_tool(() => {
    expect run_command("policies - {january} --roll-forward", input) == printed([
      "policy,{reserve_columns}",
      "OLD,2026-01-01,2026-01-31,0,0,0,0,0,0",
      "NOW,2026-01-01,2026-01-31,18100,0,0,3100,15000,0",
      "NEW,2026-01-01,2026-01-31,0,3100,0,1200,1900,0",
      "NEXT,2026-01-01,2026-01-31,0,0,0,0,0,700",
    ])
  })
}

pub const dollar_columns =
  "from,to,written_dollars,earned_dollars,earned_to_date_dollars,unearned_dollars"

pub const dollar_reserve_columns = "from,to,opening_dollars,new_dollars,returned_dollars,"
  + "earned_dollars,closing_dollars,advance_dollars"

pub const usual_header = "policy,portfolio,premium_cents,effective,expiry\n"

pub const two_policies =
  usual_header + "H-1,home,120000,2026-01-01,2027-01-01\nA-2,auto,100,2026-01-30,2026-02-02\n"

const two_months = "--from 2026-01-01 --to 2026-02-28"

test "portfolios can be printed in whole dollars" with scenarios {
  with_tool(() => {
    expect run_command("portfolios - {two_months} --whole-dollars", two_policies) == printed([
      "portfolio,{dollar_columns}",
      "auto,2026-01-01,2026-01-31,1,1,1,0",
      "auto,2026-02-01,2026-02-28,1,0,1,0",
      "home,2026-01-01,2026-01-31,1200,102,102,1098",
      "home,2026-02-01,2026-02-28,1200,92,194,1006",
    ])
  })
}

test "49 cents go down, and 50 go up" with scenarios {
  var input: Text = usual_header
  for (name, cents) in [("a", 0), ("b", 49), ("c", 149), ("d", 150), ("e", 250)] {
    input.add("P{cents},{name},{cents},2026-01-01,2026-01-11\n")
  }

  with_tool(() => {
    expect run_command("portfolios - {january} --whole-dollars", input) == printed([
      "portfolio,{dollar_columns}",
      "a,2026-01-01,2026-01-31,0,0,0,0",
      "b,2026-01-01,2026-01-31,0,0,0,0",
      "c,2026-01-01,2026-01-31,1,1,1,0",
      "d,2026-01-01,2026-01-31,2,2,2,0",
      "e,2026-01-01,2026-01-31,3,3,3,0",
    ])
  })
}

test "cents are added up before they're rounded" with scenarios {
  var input: Text = usual_header
  for at, name in ["travel", "travel", "travel", "pet"] {
    input.add("T-{at + 1},{name},40,2026-01-05,2026-01-06\n")
  }

  command = "portfolios - {january} --whole-dollars"
  with_tool(() => {
    expect run_command("{command} --expect-rows 4 --expect-cents 160", input) == printed([
      "portfolio,{dollar_columns}",
      "pet,2026-01-01,2026-01-31,0,0,0,0",
      "travel,2026-01-01,2026-01-31,1,1,1,0",
    ])

    expect run_command("{command} --combined", input)
      == printed(["portfolio,{dollar_columns}", "all,2026-01-01,2026-01-31,2,2,2,0"])
  })
}

test "a roll-forward can be printed in whole dollars" with scenarios {
  input = cancelled_header
    + "H-1,home,120000,2026-01-01,2027-01-01,2026-02-15\nH-3,home,73000,2026-03-01,2027-03-01,\n"
  with_tool(() => {
    expect run_command("portfolios - {first_quarter} --roll-forward --whole-dollars", input)
      == printed([
        "portfolio,{dollar_reserve_columns}",
        "home,2026-01-01,2026-01-31,0,1200,0,102,1098,730",
        "home,2026-02-01,2026-02-28,1098,0,1052,46,0,730",
        "home,2026-03-01,2026-03-31,0,730,0,62,668,0",
      ])
  })
}

test "a figure in dollars is digits alone, however large it is" with scenarios {
  var input: Text = usual_header
  for id in 1..=3 {
    input.add("B-{id},big,9223372036854775807,2026-01-01,2026-01-02\n")
  }

  options = "--from 2025-12-31 --to 2026-01-01 --by day --method day-by-day --whole-dollars"
  total = "276701161105643274"
  with_tool(() => {
    expect run_command("portfolios - {options}", input) == printed([
      "portfolio,{dollar_columns}",
      "big,2025-12-31,2025-12-31,{total},0,0,{total}",
      "big,2026-01-01,2026-01-01,{total},{total},{total},0",
    ])
  })
}

test "a row in dollars adds up, though its nearest dollars wouldn't" with scenarios {
  input = usual_header + "A-1,auto,100,2026-01-31,2026-02-02\n"
  command = "portfolios - {two_months} --whole-dollars"
  with_tool(() => {
    expect run_command(command, input) == printed([
      "portfolio,{dollar_columns}",
      "auto,2026-01-01,2026-01-31,1,1,1,0",
      "auto,2026-02-01,2026-02-28,1,1,1,0",
    ])

    expect run_command("{command} --roll-forward", input) == printed([
      "portfolio,{dollar_reserve_columns}",
      "auto,2026-01-01,2026-01-31,0,1,0,0,1,0",
      "auto,2026-02-01,2026-02-28,1,0,0,1,0,0",
    ])
  })
}

test "control totals stay in cents" with scenarios {
  command = "portfolios - {two_months} --whole-dollars --expect-cents 1201"
  with_tool(() => {
    expect run_command(command, two_policies)
      == refused(1, "premium_cents: expected 1201, found 120100")
  })
}

test "only portfolios has --whole-dollars" with scenarios {
  with_tool(() => {
    result = run_command("policies - {two_months} --whole-dollars", two_policies)
    expect result.exit_code == 2 and result.stdout == ""
    expect result.stderr.contains("--whole-dollars")
    expect run_command("portfolios --help").stdout.contains("--whole-dollars")
  })
}

test "generate prints a book" with scenarios {
  with_tool(() => {
    expect run_command("generate 3 --seed 7").stdout.bytes == generate.book_bytes(3, seed: 7)
  })
}

// The simulated clock stands still, so test/run.sh checks for real times.
test "bench has a row for each job, and needs a policy to time" with scenarios {
  with_tool(() => {
    result = run_command("bench --up-to 5")
    expect result.exit_code == 0
    expect result.stdout.contains(" 5  roll-up ") and result.stdout.contains(" 5  close ")
    expect run_command("bench --up-to 0").exit_code == 2
  })
}

pub const no_rows = "line 1: the book has no policy rows"

test "a control total is a whole number, 0 or more" with scenarios {
  command = "{each("policies", "portfolios")} book.csv {january}"
  option = each("--expect-rows", "--expect-cents")
  with_tool(() => {
    for value in ["12.50", "-1", "", "1e3", "1,000", "0x3", "three"] {
      result = run_command("{command} {option}={value}")
      expect result.exit_code == 2 and result.stdout == "" and result.stderr.contains(option)
    }
  })
}

test "an option that takes a value can't be given twice, even with the same one" with scenarios {
  (command, option, value) = each(
    ("policies book.csv --to 2026-01-31", "--from", "2026-01-01"),
    ("portfolios book.csv --from 2026-01-01", "--to", "2026-01-31"),
    ("policies book.csv {january}", "--by", "day"),
    ("portfolios book.csv {january}", "--method", "day-by-day"),
    ("policies book.csv {january}", "--expect-rows", "3"),
    ("portfolios book.csv {january}", "--expect-cents", "125100"),
    ("generate 1", "--seed", "1"),
    ("bench --up-to 1", "--seed", "1"),
    ("bench", "--up-to", "1"),
  )

  with_tool(() => {
    result = run_command("{command} {option} {value} {option}={value}")
    expect result.exit_code == 2 and result.stdout == ""
    expect result.stderr.contains("{option} was given twice")
  })
}

test "a right control total doesn't hide a wrong one, but a flag may be repeated" with scenarios {
  command = "portfolios book.csv {january} --combined"
  with_tool(() => {
    result = run_command("{command} --expect-rows 9 --expect-rows 3")
    expect result.exit_code == 2 and result.stdout == "" and result.stderr.contains("--expect-rows")
    expect run_command("{command} --combined") == run_command(command)
  })
}

test "a wrong command line or a missing book exits with 2" with scenarios {
  with_tool(() => {
    expect run_command("policies x --from 2026-01-01 --to 2026-01-31")
      == refused(2, "\"x\": no such file or folder")

    backward = run_command("policies book.csv --from 2026-01-02 --to 2026-01-01")
    expect backward.exit_code == 2 and backward.stderr.contains("--from is after --to")
  })
}

test "a wrong value is reported before dates that are out of order" with scenarios {
  command = "{each("policies", "portfolios")} book.csv --from 2026-01-02 --to 2026-01-01"
  with_tool(() => {
    expect run_command("{command} --by week")
      == refused(2, "--by has to be one of day, month, range (see --help)")
    expect run_command(command) == refused(2, "--from is after --to (see --help)")
  })
}

test "each report's help lists its own options, in order" with scenarios {
  dates = [
    "  --from DATE       the first as-of date, as YYYY-MM-DD (required)",
    "  --to DATE         the last as-of date (required)",
  ].join("\n")
  by = "  --by NAME         the period of a row (one of day, month, range)"
  method = "  --method NAME     both give the same figures (one of running-total, day-by-day)"
    + " (running-total by default)"
  roll_forward = "  --roll-forward    show how the unearned reserve moved"
  rest = [
    "  --expect-rows N   refuse the book unless it has N policy rows",
    "  --expect-cents N  refuse the book unless its premiums add up to N",
    "  -h, --help",
  ].join("\n")

  with_tool(() => {
    expect run_command("policies --help") == printed([
      "usage: earn policies [options] BOOK",
      "report on each policy",
      dates,
      "{by} (range by default)",
      method,
      roll_forward,
      rest,
    ])

    expect run_command("portfolios --help") == printed([
      "usage: earn portfolios [options] BOOK",
      "roll each portfolio up by month",
      dates,
      "{by} (month by default)",
      method,
      "  --combined        treat the whole book as one portfolio",
      roll_forward,
      "  --whole-dollars   round the figures to dollars, so that each row still adds up",
      rest,
    ])
  })
}

test "lost output exits with 3" with scenarios {
  with_tool(() => {
    process = start_command("policies book.csv --from 2026-01-01 --to 2026-01-31")
    process.close_output()
    expect process.wait_for_exit(1m) == 3
  })
}
