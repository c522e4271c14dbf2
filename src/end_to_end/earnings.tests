// The usual report, of what's written, earned and unearned.
import server/scenarios { run_command }
import /src/main { columns, january, printed, with_tool }

// ## Policies and portfolios
test "each policy has a row for the range" with scenarios {
  method = each("", "--method running-total", "--method day-by-day")
  with_tool(() => {
    expect run_command("policies book.csv --from 2026-02-01 --to 2026-02-28 {method}") == printed([
      "policy,{columns}",
      "H-1,2026-02-01,2026-02-28,120000,9212,19411,100589",
      "\"A,2\",2026-02-01,2026-02-28,100,33,100,0",
      "H-3,2026-02-01,2026-02-28,5000,0,0,5000",
    ])
  })
}

test "a policy can have a row for each as-of date" with scenarios {
  input = "policy,premium_cents,effective,expiry\nP,100,2028-02-28,2028-03-02\n"
  with_tool(() => {
    expect run_command("policies - --from 2028-02-27 --to 2028-03-02 --by day", input) == printed([
      "policy,{columns}",
      "P,2028-02-27,2028-02-27,100,0,0,100",
      "P,2028-02-28,2028-02-28,100,34,34,66",
      "P,2028-02-29,2028-02-29,100,33,67,33",
      "P,2028-03-01,2028-03-01,100,33,100,0",
      "P,2028-03-02,2028-03-02,100,0,100,0",
    ])
  })
}

test "portfolios are rolled up by month, in order of name" with scenarios {
  method = each("running-total", "day-by-day")
  with_tool(() => {
    expect run_command("portfolios book.csv --from 2026-01-31 --to 2026-03-10 --method {method}")
      == printed([
        "portfolio,{columns}",
        "auto,2026-01-31,2026-01-31,100,33,67,33",
        "auto,2026-02-01,2026-02-28,100,33,100,0",
        "auto,2026-03-01,2026-03-10,100,0,100,0",
        "home,2026-01-31,2026-01-31,125000,329,10199,114801",
        "home,2026-02-01,2026-02-28,125000,9212,19411,105589",
        "home,2026-03-01,2026-03-10,125000,4909,24320,100680",
      ])
  })
}

test "a whole book earns all of its premium in the end" with scenarios {
  with_tool(() => {
    expect run_command(
      "portfolios book.csv --from 2026-01-01 --to 2026-12-31 --by range --combined"
    ) == printed(["portfolio,{columns}", "all,2026-01-01,2026-12-31,125100,125100,125100,0"])
  })
}

// ## How a book may be written
test "a column headed Portfolio gives the portfolios" with scenarios {
  input = "policy,Portfolio,premium_cents,effective,expiry\n"
    + "H-1,home,120000,2026-01-01,2027-01-01\nA-2,auto,100,2026-01-30,2026-02-02\n"
    + "H-3,Home,31,2026-01-01,2026-02-01\n"
  with_tool(() => {
    expect run_command("portfolios - {january}", input) == printed([
      "portfolio,{columns}",
      "Home,2026-01-01,2026-01-31,31,31,31,0",
      "auto,2026-01-01,2026-01-31,100,67,67,33",
      "home,2026-01-01,2026-01-31,120000,10199,10199,109801",
    ])
  })
}

test "headings may have capitals and spaces, but ids keep theirs" with scenarios {
  input = "POLICY, Premium_Cents ,\"Effective\",expiry ,policy id\n"
    + " A-2,100,2026-01-30,2026-02-02,x\n".repeat(2)
  options = "--expect-rows 2 --expect-cents 200 --method day-by-day"
  row = " A-2,2026-01-01,2026-01-31,100,67,67,33"
  with_tool(() => {
    expect run_command("policies - {january} {options}", input)
      == printed(["policy,{columns}", "{row}", "{row}"])
  })
}

test "a book may have a byte-order mark, CR LF, blank lines and quoted names" with scenarios {
  input = "\u{feff}policy,portfolio,premium_cents,effective,expiry\r\n"
    + "1,home,1,2026-01-01,2026-01-02\r\n\r\n2,\"home\",10,2026-01-01,2026-01-02\r\n"
    + "3,\"a \"\"b\"\"\",100,2026-01-30,2026-02-02\r\n4,\"Z,1\",1000,2026-02-01,2026-02-02"
  with_tool(() => {
    expect run_command("portfolios - {january} --expect-rows 4 --expect-cents 1111", input)
      == printed([
        "portfolio,{columns}",
        `"Z,1",2026-01-01,2026-01-31,1000,0,0,1000`,
        `"a ""b""",2026-01-01,2026-01-31,100,67,67,33`,
        "home,2026-01-01,2026-01-31,11,11,11,0",
      ])
  })
}

test "an id is quoted just where it needs to be, and may be empty" with scenarios {
  term = "2028-02-28,2028-03-02"
  input = "policy,premium_cents,effective,expiry\n"
    + "\"a\"\"\nb\",101,{term}\n\"plain\",2,{term}\n,0,{term}\n"
  with_tool(() => {
    expect run_command("policies - --from 2028-02-29 --to 2028-03-01 --by month", input)
      == printed([
        "policy,{columns}",
        "\"a\"\"\nb\",2028-02-29,2028-02-29,101,34,68,33",
        "\"a\"\"\nb\",2028-03-01,2028-03-01,101,33,101,0",
        "plain,2028-02-29,2028-02-29,2,1,2,0",
        "plain,2028-03-01,2028-03-01,2,0,2,0",
        ",2028-02-29,2028-02-29,0,0,0,0",
        ",2028-03-01,2028-03-01,0,0,0,0",
      ])
  })
}
