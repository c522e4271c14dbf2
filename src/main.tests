// Runs the real main on a simulated machine. This file tests the command line, and has what's
// shared by the tests of the reports, which are in end_to_end/.
import server/scenarios { CommandResult, run_command, start_command }

// ## Running the tool
pub const sample = """
  policy,portfolio,premium_cents,effective,expiry
  H-1,home,120000,2026-01-01,2027-01-01
  "A,2",auto,100,2026-01-30,2026-02-02
  H-3,home,5000,2026-03-01,2026-04-01
  """

pub fn with_tool(scene: fn()) {
  scenarios.run(main, autostart: false, files: [("book.csv", sample)], scene)
}

pub fn printed(lines: [Str]) -> CommandResult { CommandResult { stdout: lines.join("\n") + "\n" } }

pub fn refused(exit_code: u8, message: Str) -> CommandResult {
  CommandResult { exit_code, stderr: "earn: {message}\n" }
}

// ## Books, dates and answers that several files use
pub const usual_header = "policy,portfolio,premium_cents,effective,expiry\n"

pub const cancelled_header = "policy,portfolio,premium_cents,effective,expiry,cancelled\n"

pub const two_policies =
  usual_header + "H-1,home,120000,2026-01-01,2027-01-01\nA-2,auto,100,2026-01-30,2026-02-02\n"

pub const january = "--from 2026-01-01 --to 2026-01-31"

pub const first_quarter = "--from 2026-01-01 --to 2026-03-31"

pub const columns = "from,to,written_cents,earned_cents,earned_to_date_cents,unearned_cents"

pub const reserve_columns =
  "from,to,opening_cents,new_cents,returned_cents,earned_cents,closing_cents,advance_cents"

pub const dollar_columns =
  "from,to,written_dollars,earned_dollars,earned_to_date_dollars,unearned_dollars"

pub const dollar_reserve_columns = "from,to,opening_dollars,new_dollars,returned_dollars,"
  + "earned_dollars,closing_dollars,advance_dollars"

pub const no_rows = "line 1: the book has no policy rows"

// ## The command line
test "each report's help lists its own options, in order" with scenarios {
  dates = [
    "  --from DATE       the first as-of date, as YYYY-MM-DD (required)",
    "  --to DATE         the last as-of date (required)",
  ].join("\n")
  by = "  --by NAME         the period of a row (one of day, month, range)"
  method = "  --method NAME     both give the same figures (one of running-total, day-by-day)"
    + " (running-total by default)"
  roll_forward = "  --roll-forward    show how the unearned reserve moved"
  rest = [
    "  --expect-rows N   refuse the book unless it has N policy rows",
    "  --expect-cents N  refuse the book unless its premiums add up to N",
    "  -h, --help",
  ].join("\n")

  with_tool(() => {
    expect run_command("policies --help") == printed([
      "usage: earn policies [options] BOOK",
      "report on each policy",
      dates,
      "{by} (range by default)",
      method,
      roll_forward,
      rest,
    ])

    expect run_command("portfolios --help") == printed([
      "usage: earn portfolios [options] BOOK",
      "roll each portfolio up by month",
      dates,
      "{by} (month by default)",
      method,
      "  --combined        treat the whole book as one portfolio",
      roll_forward,
      "  --whole-dollars   round the figures to dollars, so that each row still adds up",
      rest,
    ])
  })
}

test "a control total is a whole number, 0 or more" with scenarios {
  command = "{each("policies", "portfolios")} book.csv {january}"
  option = each("--expect-rows", "--expect-cents")
  with_tool(() => {
    for value in ["12.50", "-1", "", "1e3", "1,000", "0x3", "three"] {
      result = run_command("{command} {option}={value}")
      expect result.exit_code == 2 and result.stdout == "" and result.stderr.contains(option)
    }
  })
}

test "an option that takes a value can't be given twice, even with the same one" with scenarios {
  (command, option, value) = each(
    ("policies book.csv --to 2026-01-31", "--from", "2026-01-01"),
    ("portfolios book.csv --from 2026-01-01", "--to", "2026-01-31"),
    ("policies book.csv {january}", "--by", "day"),
    ("portfolios book.csv {january}", "--method", "day-by-day"),
    ("policies book.csv {january}", "--expect-rows", "3"),
    ("portfolios book.csv {january}", "--expect-cents", "125100"),
    ("generate 1", "--seed", "1"),
    ("bench --up-to 1", "--seed", "1"),
    ("bench", "--up-to", "1"),
  )

  with_tool(() => {
    result = run_command("{command} {option} {value} {option}={value}")
    expect result.exit_code == 2 and result.stdout == ""
    expect result.stderr.contains("{option} was given twice")
  })
}

test "a right control total doesn't hide a wrong one, but a flag may be repeated" with scenarios {
  command = "portfolios book.csv {january} --combined"
  with_tool(() => {
    result = run_command("{command} --expect-rows 9 --expect-rows 3")
    expect result.exit_code == 2 and result.stdout == "" and result.stderr.contains("--expect-rows")
    expect run_command("{command} --combined") == run_command(command)
  })
}

test "a wrong value is reported before dates that are out of order" with scenarios {
  command = "{each("policies", "portfolios")} book.csv --from 2026-01-02 --to 2026-01-01"
  with_tool(() => {
    expect run_command("{command} --by week")
      == refused(2, "--by has to be one of day, month, range (see --help)")
    expect run_command(command) == refused(2, "--from is after --to (see --help)")
  })
}

// ## Exit codes
test "a wrong command line or a missing book exits with 2" with scenarios {
  with_tool(() => {
    expect run_command("policies x --from 2026-01-01 --to 2026-01-31")
      == refused(2, "\"x\": no such file or folder")

    backward = run_command("policies book.csv --from 2026-01-02 --to 2026-01-01")
    expect backward.exit_code == 2 and backward.stderr.contains("--from is after --to")
  })
}

test "lost output exits with 3" with scenarios {
  with_tool(() => {
    process = start_command("policies book.csv --from 2026-01-01 --to 2026-01-31")
    process.close_output()
    expect process.wait_for_exit(1m) == 3
  })
}

// ## generate and bench
test "generate prints a book" with scenarios {
  with_tool(() => {
    expect run_command("generate 3 --seed 7").stdout.bytes == generate.book_bytes(3, seed: 7)
    expect run_command("generate 3 --seed 7") == printed([
      usual_header.trim(),
      "P1,property,142982,2026-05-27,2026-11-27",
      "P2,liability,35072,2026-09-30,2027-09-30",
      "P3,property,272977,2025-04-21,2025-10-22",
    ])
  })
}

// The simulated clock stands still, so test/run.sh checks for real times.
test "bench has a row for each job, and needs a policy to time" with scenarios {
  with_tool(() => {
    result = run_command("bench --up-to 5")
    expect result.exit_code == 0
    expect result.stdout.contains(" 5  roll-up ") and result.stdout.contains(" 5  close ")
    expect run_command("bench --up-to 0").exit_code == 2
  })
}
