// Compares every report with a model that uses none of the program's code.
import decimal
import sim
import time { Date }
import server/scenarios { CommandResult, run_command }
import /src/main {
  columns, dollar_columns, dollar_reserve_columns, no_rows, refused, reserve_columns, with_tool,
}
import /src/periods { Step }
import /src/policy { Cents }

// ## The model, in cents
// A policy in one of two portfolios, with a term around the end of February 2028.
data Drawn { is_home: Bool, premium: Cents, start: i8, extra_days: u8, cancel_after: u8? = none }

// It's anywhere from the effective date through the expiry date.
fn Drawn.cancelled(self) -> Int? { @start + Int(try @cancel_after) % (Int(@extra_days) + 2) }

// All that a command line can ask of a report. The dates are counted from the leap day.
data Request { from: i8, extra_days: u8, step: Step, is_walk: Bool, is_roll_forward: Bool }

fn near_leap_day(offset: Int) -> Date { Date.from_day_number(21_243 + offset) }

// The premium that starts, is earned and is returned, on a day or in a period.
data Activity { new: i128 = 0, earned: i128 = 0, returned: i128 = 0 }

// Splits each premium with the standard library's rounding, and none of the program's code.
fn model_days(book: [Drawn]) -> Map<Int, Activity> {
  var by_day = Map<Int, Activity>()
  for policy in book {
    by_day.get_or_insert(policy.start, Activity {}).new += policy.premium
    weights = List.filled(1 + Int(policy.extra_days), 1)
    amounts = decimal.split_by_weights(policy.premium, weights) else panic("they're positive")
    for at, amount in amounts {
      if policy.cancelled() is some(day) and day <= policy.start + at {
        by_day.get_or_insert(day, Activity {}).returned += amount
      } else {
        by_day.get_or_insert(policy.start + at, Activity {}).earned += amount
      }
    }
  }

  by_day
}

fn model_rows(name: Str, book: [Drawn], request: Request) -> Text {
  by_day = model_days(book)
  to = Int(request.from) + request.extra_days
  var written = book.sum(policy => i128(policy.premium)), advance = written
  var to_date = i128(0), reserve = i128(0), opening = i128(0)
  var rows = "", first: Int = request.from, period = Activity {}
  for day in -128..=to {
    if day == first { opening = reserve }
    today = by_day.get(day) else Activity {}
    to_date += today.earned
    written -= today.returned
    advance -= today.new
    reserve += today.new - today.earned - today.returned
    if day < first { continue }
    period.new += today.new
    period.earned += today.earned
    period.returned += today.returned
    is_month_end = near_leap_day(day + 1).day == 1
    if day == to or request.step is :day or (request.step is :month and is_month_end) {
      rows.add("{name},{near_leap_day(first)},{near_leap_day(day)},")
      rows.add(
        if request.is_roll_forward {
          "{opening},{period.new},{period.returned},{period.earned},{reserve},{advance}\n"
        } else {
          "{written},{period.earned},{to_date},{written - to_date}\n"
        }
      )

      (first, period) = (day + 1, Activity {})
    }
  }

  rows
}

// ## The model, in dollars
fn adds_up(row: [i128]) -> Bool {
  match row {
    [written, _, earned_to_date, unearned] => earned_to_date + unearned == written
    [opening, new, returned, earned, closing, _] => opening + new - returned - earned == closing
    else => panic("a row has four figures or six")
  }
}

// Tries the other dollar for more and more of the figures that may give way, until the row adds up.
fn model_dollars(cents: [i128]) -> List<i128> {
  choices: List<List<Int>> = if cents.size == 4 {
    [[], [3]]
  } else {
    [[], [2], [1], [3], [2, 1], [2, 3], [1, 3]]
  }

  for moved in choices {
    var row = cents.map(amount => (amount + 50) / 100)
    for at in moved { row[at] += (cents[at] - 100 * row[at]).sign() }
    if adds_up(row) { return row }
  }

  panic("one of the choices adds up")
}

fn in_dollars(report: Str) -> CommandResult {
  lines = report.lines()
  var text = if lines[0].ends_with(columns) {
    "portfolio,{dollar_columns}\n"
  } else {
    "portfolio,{dollar_reserve_columns}\n"
  }

  for line in lines[1..] {
    cells = line.split(',').list()
    figures = model_dollars(cells[3..].map(cell => i128.parse(cell)))
    text.add("{cells[..3].join(",")},{figures.map(figure => "{figure}").join(",")}\n")
  }

  CommandResult { stdout: text }
}

// ## Comparing the tool with it
fn expect_model_reports(book: [Drawn], request: Request) {
  has_column = book.any(policy => policy.cancel_after is not none)
  var input = "policy,portfolio,premium_cents,effective,expiry"
  input.add(if has_column { ",cancelled\n" } else { "\n" })
  headings = if request.is_roll_forward { reserve_columns } else { columns }
  var by_policy = "policy,{headings}\n", by_portfolio = "portfolio,{headings}\n"
  for at, policy in book {
    term =
      "{near_leap_day(policy.start)},{near_leap_day(Int(policy.start) + 1 + policy.extra_days)}"
    input.add("{at},{if policy.is_home { "home" } else { "auto" }},{policy.premium},{term}")
    if has_column { input.add(",") }
    if policy.cancelled() is some(day) { input.add("{near_leap_day(day)}") }
    input.add("\n")
    by_policy.add(model_rows("{at}", [policy], request))
  }

  for name in ["auto", "home"] {
    members = book.filter(policy => policy.is_home == (name == "home"))
    if not members.is_empty() { by_portfolio.add(model_rows(name, members, request)) }
  }

  combined = "portfolio,{headings}\n" + model_rows("all", book, request)
  to = near_leap_day(Int(request.from) + request.extra_days)
  method = if request.is_walk { "day-by-day" } else { "running-total" }
  asked = "- --from {near_leap_day(request.from)} --to {to} --by {request.step.name} --method {method}"
    + if request.is_roll_forward { " --roll-forward" } else { "" }
  with_tool(() => {
    var options = copy asked
    if book.is_empty() {
      expect run_command("policies {options}", input) == refused(1, no_rows)
      expect run_command("portfolios {options}", input) == refused(1, no_rows)
      options.add(" --expect-rows 0")
    }

    expect run_command("policies {options}", input) == CommandResult { stdout: by_policy }
    expect run_command("portfolios {options}", input) == CommandResult { stdout: by_portfolio }
    expect run_command("portfolios {options} --combined", input)
      == CommandResult { stdout: combined }

    expect run_command("portfolios {options} --whole-dollars", input) == in_dollars(by_portfolio)
    expect run_command("portfolios {options} --combined --whole-dollars", input)
      == in_dollars(combined)

    totals = "--expect-rows {book.size} --expect-cents {book.sum(policy => i128(policy.premium))}"
    expect run_command("policies {asked} {totals}", input) == CommandResult { stdout: by_policy }
    expect run_command("portfolios {asked} {totals}", input)
      == CommandResult { stdout: by_portfolio }
  })
}

// Premiums of different sizes take different paths, so each book has a limit of its own.
test "every report matches a simple model" (drawn: List<Drawn>, request: Request) with scenarios {
  limit = sim.one_of([100_000_000, 1 << 32, Int.max_value()])
  has_cancellations = Sim.below(3) > 0
  book = drawn.map(policy => Drawn {
    ..policy,
    premium: policy.premium % limit,
    cancel_after: if has_cancellations { policy.cancel_after } else { none },
  })

  expect_model_reports(book, request)
}

// These are the largest that a sheet, a posting, 32 bits, a tally and a book can take.
test "every option matches the model, for premiums on each side of a limit" with scenarios {
  limit = each(99_999_999, (1 << 31) - 1, (1 << 32) - 1, 1 << 62, Int.max_value() - 1)
  cancel_after: u8? = each(none, some(u8(5)))
  book = List.filled_by(8, at => Drawn {
    is_home: at % 4 < 3,
    premium: if at % 4 == 1 { 100 } else { limit + at / 4 },
    start: i8(at - 6),
    extra_days: u8(at * at),
    cancel_after,
  })

  request = Request {
    from: -2,
    extra_days: 4,
    step: each(Step.all),
    is_walk: each(false, true),
    is_roll_forward: each(false, true),
  }

  expect_model_reports(book[..each(4, 8)], request)
}
