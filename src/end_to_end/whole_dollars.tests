// Reports in whole dollars.
import server/scenarios { run_command }
import /src/main {
  cancelled_header, dollar_columns, dollar_reserve_columns, first_quarter, january, printed,
  refused, two_policies, usual_header, with_tool,
}

const two_months = "--from 2026-01-01 --to 2026-02-28"

// ## The nearest dollar
test "portfolios can be printed in whole dollars" with scenarios {
  with_tool(() => {
    expect run_command("portfolios - {two_months} --whole-dollars", two_policies) == printed([
      "portfolio,{dollar_columns}",
      "auto,2026-01-01,2026-01-31,1,1,1,0",
      "auto,2026-02-01,2026-02-28,1,0,1,0",
      "home,2026-01-01,2026-01-31,1200,102,102,1098",
      "home,2026-02-01,2026-02-28,1200,92,194,1006",
    ])
  })
}

test "49 cents go down, and 50 go up" with scenarios {
  var input: Text = usual_header
  for (name, cents) in [("a", 0), ("b", 49), ("c", 149), ("d", 150), ("e", 250)] {
    input.add("P{cents},{name},{cents},2026-01-01,2026-01-11\n")
  }

  with_tool(() => {
    expect run_command("portfolios - {january} --whole-dollars", input) == printed([
      "portfolio,{dollar_columns}",
      "a,2026-01-01,2026-01-31,0,0,0,0",
      "b,2026-01-01,2026-01-31,0,0,0,0",
      "c,2026-01-01,2026-01-31,1,1,1,0",
      "d,2026-01-01,2026-01-31,2,2,2,0",
      "e,2026-01-01,2026-01-31,3,3,3,0",
    ])
  })
}

test "cents are added up before they're rounded" with scenarios {
  var input: Text = usual_header
  for at, name in ["travel", "travel", "travel", "pet"] {
    input.add("T-{at + 1},{name},40,2026-01-05,2026-01-06\n")
  }

  command = "portfolios - {january} --whole-dollars"
  with_tool(() => {
    expect run_command("{command} --expect-rows 4 --expect-cents 160", input) == printed([
      "portfolio,{dollar_columns}",
      "pet,2026-01-01,2026-01-31,0,0,0,0",
      "travel,2026-01-01,2026-01-31,1,1,1,0",
    ])

    expect run_command("{command} --combined", input)
      == printed(["portfolio,{dollar_columns}", "all,2026-01-01,2026-01-31,2,2,2,0"])
  })
}

test "a roll-forward can be printed in whole dollars" with scenarios {
  input = cancelled_header
    + "H-1,home,120000,2026-01-01,2027-01-01,2026-02-15\nH-3,home,73000,2026-03-01,2027-03-01,\n"
  with_tool(() => {
    expect run_command("portfolios - {first_quarter} --roll-forward --whole-dollars", input)
      == printed([
        "portfolio,{dollar_reserve_columns}",
        "home,2026-01-01,2026-01-31,0,1200,0,102,1098,730",
        "home,2026-02-01,2026-02-28,1098,0,1052,46,0,730",
        "home,2026-03-01,2026-03-31,0,730,0,62,668,0",
      ])
  })
}

test "a figure in dollars is digits alone, however large it is" with scenarios {
  var input: Text = usual_header
  for id in 1..=3 {
    input.add("B-{id},big,9223372036854775807,2026-01-01,2026-01-02\n")
  }

  options = "--from 2025-12-31 --to 2026-01-01 --by day --method day-by-day --whole-dollars"
  total = "276701161105643274"
  with_tool(() => {
    expect run_command("portfolios - {options}", input) == printed([
      "portfolio,{dollar_columns}",
      "big,2025-12-31,2025-12-31,{total},0,0,{total}",
      "big,2026-01-01,2026-01-01,{total},{total},{total},0",
    ])
  })
}

// ## Figures that give way
test "a row in dollars adds up, though its nearest dollars wouldn't" with scenarios {
  input = usual_header + "A-1,auto,100,2026-01-31,2026-02-02\n"
  command = "portfolios - {two_months} --whole-dollars"
  with_tool(() => {
    expect run_command(command, input) == printed([
      "portfolio,{dollar_columns}",
      "auto,2026-01-01,2026-01-31,1,1,1,0",
      "auto,2026-02-01,2026-02-28,1,1,1,0",
    ])

    expect run_command("{command} --roll-forward", input) == printed([
      "portfolio,{dollar_reserve_columns}",
      "auto,2026-01-01,2026-01-31,0,1,0,0,1,0",
      "auto,2026-02-01,2026-02-28,1,0,0,1,0,0",
    ])
  })
}

test "unearned gives way in either direction" with scenarios {
  input = usual_header + "A,down,100,2026-01-31,2026-02-02\nB,up,80,2026-01-31,2026-02-02\n"
  with_tool(() => {
    expect run_command("portfolios - {two_months} --whole-dollars", input) == printed([
      "portfolio,{dollar_columns}",
      "down,2026-01-01,2026-01-31,1,1,1,0",
      "down,2026-02-01,2026-02-28,1,1,1,0",
      "up,2026-01-01,2026-01-31,1,0,0,1",
      "up,2026-02-01,2026-02-28,1,0,1,0",
    ])
  })
}

test "in a roll-forward, any of returned, new and earned may give way" with scenarios {
  input = cancelled_header
    + "A,returned,320,2026-01-10,2026-01-12,2026-01-11\n"
    + "B,new,140,2026-01-31,2026-02-02,\nC,earned,100,2026-01-31,2026-02-02,\n"
  command = "portfolios - {january} --roll-forward --whole-dollars --roll-forward"
  with_tool(() => {
    expect run_command(command, input) == printed([
      "portfolio,{dollar_reserve_columns}",
      "earned,2026-01-01,2026-01-31,0,1,0,0,1,0",
      "new,2026-01-01,2026-01-31,0,2,0,1,1,0",
      "returned,2026-01-01,2026-01-31,0,3,1,2,0,0",
    ])
  })
}

// ## What stays in cents
test "control totals stay in cents" with scenarios {
  command = "portfolios - {two_months} --whole-dollars --expect-cents 1201"
  with_tool(() => {
    expect run_command(command, two_policies)
      == refused(1, "premium_cents: expected 1201, found 120100")
  })
}

test "only portfolios has --whole-dollars" with scenarios {
  with_tool(() => {
    result = run_command("policies - {two_months} --whole-dollars", two_policies)
    expect result.exit_code == 2 and result.stdout == ""
    expect result.stderr.contains("--whole-dollars")
    expect run_command("portfolios --help").stdout.contains("--whole-dollars")
  })
}
