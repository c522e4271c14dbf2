// These tests run the real main on a simulated machine.
import server/scenarios { CommandResult, run_command, start_command }

const sample = """
  policy,portfolio,premium_cents,effective,expiry
  H-1,home,120000,2026-01-01,2027-01-01
  "A,2",auto,100,2026-01-30,2026-02-02
  H-3,home,5000,2026-03-01,2026-04-01
  """

const columns = "from,to,written_cents,earned_cents,earned_to_date_cents,unearned_cents"

fn with_tool(scene: fn()) {
  scenarios.run(main, autostart: false, files: [("book.csv", sample)], scene)
}

fn printed(lines: [Str]) -> CommandResult { CommandResult { stdout: lines.join("\n") + "\n" } }

fn refused(exit_code: u8, message: Str) -> CommandResult {
  CommandResult { exit_code, stderr: "earn: {message}\n" }
}

test "each policy has a row for the range" with scenarios {
  method = each("", "--method running-total", "--method day-by-day")
  with_tool(() => {
    expect run_command("policies book.csv --from 2026-02-01 --to 2026-02-28 {method}") == printed([
      "policy,{columns}",
      "H-1,2026-02-01,2026-02-28,120000,9212,19411,100589",
      "\"A,2\",2026-02-01,2026-02-28,100,33,100,0",
      "H-3,2026-02-01,2026-02-28,5000,0,0,5000",
    ])
  })
}

test "a policy can have a row for each as-of date" with scenarios {
  input = "policy,premium_cents,effective,expiry\nP,100,2028-02-28,2028-03-02\n"
  with_tool(() => {
    expect run_command("policies - --from 2028-02-27 --to 2028-03-02 --by day", input) == printed([
      "policy,{columns}",
      "P,2028-02-27,2028-02-27,100,0,0,100",
      "P,2028-02-28,2028-02-28,100,34,34,66",
      "P,2028-02-29,2028-02-29,100,33,67,33",
      "P,2028-03-01,2028-03-01,100,33,100,0",
      "P,2028-03-02,2028-03-02,100,0,100,0",
    ])
  })
}

test "portfolios are rolled up by month, in order of name" with scenarios {
  method = each("running-total", "day-by-day")
  with_tool(() => {
    expect run_command("portfolios book.csv --from 2026-01-31 --to 2026-03-10 --method {method}")
      == printed([
        "portfolio,{columns}",
        "auto,2026-01-31,2026-01-31,100,33,67,33",
        "auto,2026-02-01,2026-02-28,100,33,100,0",
        "auto,2026-03-01,2026-03-10,100,0,100,0",
        "home,2026-01-31,2026-01-31,125000,329,10199,114801",
        "home,2026-02-01,2026-02-28,125000,9212,19411,105589",
        "home,2026-03-01,2026-03-10,125000,4909,24320,100680",
      ])
  })
}

test "a whole book earns all of its premium in the end" with scenarios {
  with_tool(() => {
    expect run_command(
      "portfolios book.csv --from 2026-01-01 --to 2026-12-31 --by range --combined"
    ) == printed(["portfolio,{columns}", "all,2026-01-01,2026-12-31,125100,125100,125100,0"])
  })
}

// A few policies of a few portfolios, with terms around the end of February 2028.
data Drawn { is_home: Bool, premium: u32, start: i8, extra_days: u8 }

fn near_leap_day(offset: Int) -> Date { Date.from_day_number(21_243 + offset) }

type Usd = Decimal(2)

// Splits each premium with the standard library's rounding, and none of the program's code.
fn model_earned(book: [Drawn], first: Int, last: Int) -> Int {
  var total = 0
  for policy in book {
    weights = List.filled(1 + Int(policy.extra_days), 1)
    amounts = Usd.units(policy.premium).split_by_weights(weights) else panic("they're positive")
    for at, amount in amounts {
      if first <= policy.start + at <= last { total += amount.units }
    }
  }

  total
}

fn model_rows(name: Str, book: [Drawn], from: Int, to: Int) -> List<Text> {
  written = book.sum(policy => Int(policy.premium))
  var rows = List<Text>(), first = from
  for last in from..=to {
    if last < to and near_leap_day(last + 1).day != 1 { continue }
    to_date = model_earned(book, -128, last)
    amounts = "{written},{model_earned(book, first, last)},{to_date},{written - to_date}"
    rows.push("{name},{near_leap_day(first)},{near_leap_day(last)},{amounts}")
    first = last + 1
  }

  rows
}

test "both reports match a simple model" (book: List<Drawn>, from: i8, extra_days: u8)
    with scenarios {
  var input = "policy,portfolio,premium_cents,effective,expiry\n"
  var by_policy: List<Text> = ["policy,{columns}"]
  var by_portfolio: List<Text> = ["portfolio,{columns}"]
  to = Int(from) + extra_days
  for at, policy in book {
    term =
      "{near_leap_day(policy.start)},{near_leap_day(Int(policy.start) + 1 + policy.extra_days)}"
    input.add("{at},{if policy.is_home { "home" } else { "auto" }},{policy.premium},{term}\n")
    by_policy.append(model_rows("{at}", [policy], from, to))
  }

  for name in ["auto", "home"] {
    members = book.filter(policy => policy.is_home == (name == "home"))
    if not members.is_empty() { by_portfolio.append(model_rows(name, members, from, to)) }
  }

  options = "- --from {near_leap_day(from)} --to {near_leap_day(to)} --by month"
  with_tool(() => {
    expect run_command("policies {options}", input)
      == CommandResult { stdout: by_policy.join("\n") + "\n" }
    expect run_command("portfolios {options}", input)
      == CommandResult { stdout: by_portfolio.join("\n") + "\n" }
  })
}

test "generate prints a book" with scenarios {
  with_tool(() => {
    expect run_command("generate 3 --seed 7").stdout.bytes == generate.book_bytes(3, seed: 7)
  })
}

// The simulated clock stands still, so test/run.sh checks for real times.
test "bench has a row for each job, and needs a policy to time" with scenarios {
  with_tool(() => {
    result = run_command("bench --up-to 5")
    expect result.exit_code == 0
    expect result.stdout.contains(" 5  roll-up ") and result.stdout.contains(" 5  close ")
    expect run_command("bench --up-to 0").exit_code == 2
  })
}

test "a bad row means no report at all" with scenarios {
  with_tool(() => {
    expect run_command(
      "policies - --from 2026-01-01 --to 2026-01-31",
      sample + "\nX,home,1,2026-01-01,2026-01-01",
    ) == refused(1, "line 5: expiry must be later than effective")
  })
}

test "a wrong command line or a missing book exits with 2" with scenarios {
  with_tool(() => {
    expect run_command("policies x --from 2026-01-01 --to 2026-01-31")
      == refused(2, "\"x\": no such file or folder")

    backward = run_command("policies book.csv --from 2026-01-02 --to 2026-01-01")
    expect backward.exit_code == 2 and backward.stderr.contains("--from is after --to")
  })
}

test "lost output exits with 3" with scenarios {
  with_tool(() => {
    process = start_command("policies book.csv --from 2026-01-01 --to 2026-01-31")
    process.close_output()
    expect process.wait_for_exit(1m) == 3
  })
}
