// Cancelled policies, and the roll-forward of the reserve.
import server/scenarios { run_command }
import /src/main {
  cancelled_header, columns, first_quarter, january, printed, reserve_columns, usual_header,
  with_tool,
}

const book_with_cancellations = cancelled_header
  + "H-1,home,120000,2026-01-01,2027-01-01,2026-02-15\nH-2,home,36500,2025-07-01,2026-07-01,\n"
  + "H-3,home,73000,2026-03-01,2027-03-01,\nA-1,auto,100,2026-01-30,2026-02-02,2026-02-01\n"

const three_days = "--from 2026-01-30 --to 2026-02-01 --by day"

const three_cancellations = cancelled_header
  + "A-1,auto,100,2026-01-30,2026-02-02,2026-02-01\n"
  + "FLAT,auto,500,2026-01-31,2026-07-31,2026-01-31\n"
  + "FULL,auto,5,2026-01-29,2026-02-01,2026-02-01\n"

// ## Cancellations
test "a return comes off written premium, but not off the control total" with scenarios {
  command = "portfolios - {first_quarter} --expect-rows 4 --expect-cents 229600"
  with_tool(() => {
    expect run_command(command, book_with_cancellations) == printed([
      "portfolio,{columns}",
      "auto,2026-01-01,2026-01-31,100,67,67,33",
      "auto,2026-02-01,2026-02-28,67,0,67,0",
      "auto,2026-03-01,2026-03-31,67,0,67,0",
      "home,2026-01-01,2026-01-31,229500,13299,31699,197801",
      "home,2026-02-01,2026-02-28,124305,7406,39105,85200",
      "home,2026-03-01,2026-03-31,124305,9300,48405,75900",
    ])
  })
}

test "a policy can be cancelled in its term, on its first day or on its expiry" with scenarios {
  with_tool(() => {
    expect run_command("policies - {three_days}", three_cancellations) == printed([
      "policy,{columns}",
      "A-1,2026-01-30,2026-01-30,100,34,34,66",
      "A-1,2026-01-31,2026-01-31,100,33,67,33",
      "A-1,2026-02-01,2026-02-01,67,0,67,0",
      "FLAT,2026-01-30,2026-01-30,500,0,0,500",
      "FLAT,2026-01-31,2026-01-31,0,0,0,0",
      "FLAT,2026-02-01,2026-02-01,0,0,0,0",
      "FULL,2026-01-30,2026-01-30,5,2,4,1",
      "FULL,2026-01-31,2026-01-31,5,1,5,0",
      "FULL,2026-02-01,2026-02-01,5,0,5,0",
    ])
  })
}

test "beside a cancellation column, a heading such as cancel_reason is ignored" with scenarios {
  input = "{usual_header.trim()},cancel_reason,Canceled\n"
    + "H-1,home,120000,2026-01-01,2027-01-01,sold,2026-02-15\n"
    + "A-2,auto,100,2026-01-30,2026-02-02,,\n"
  with_tool(() => {
    expect run_command("policies - {first_quarter}", input) == printed([
      "policy,{columns}",
      "H-1,2026-01-01,2026-03-31,14805,14805,14805,0",
      "A-2,2026-01-01,2026-03-31,100,100,100,0",
    ])
  })
}

// ## The roll-forward
test "a portfolio's reserve is rolled forward by month" with scenarios {
  command = "portfolios - {first_quarter} --roll-forward"
  with_tool(() => {
    expect run_command(command, book_with_cancellations) == printed([
      "portfolio,{reserve_columns}",
      "auto,2026-01-01,2026-01-31,0,100,0,67,33,0",
      "auto,2026-02-01,2026-02-28,33,0,33,0,0,0",
      "auto,2026-03-01,2026-03-31,0,0,0,0,0,0",
      "home,2026-01-01,2026-01-31,18100,120000,0,13299,124801,73000",
      "home,2026-02-01,2026-02-28,124801,0,105195,7406,12200,73000",
      "home,2026-03-01,2026-03-31,12200,73000,0,9300,75900,0",
    ])
  })
}

test "a policy cancelled on its effective date is both new and returned that day" with scenarios {
  command = "policies - {three_days} --roll-forward --method {each("day-by-day", "running-total")}"
  with_tool(() => {
    expect run_command(command, three_cancellations) == printed([
      "policy,{reserve_columns}",
      "A-1,2026-01-30,2026-01-30,0,100,0,34,66,0",
      "A-1,2026-01-31,2026-01-31,66,0,0,33,33,0",
      "A-1,2026-02-01,2026-02-01,33,0,33,0,0,0",
      "FLAT,2026-01-30,2026-01-30,0,0,0,0,0,500",
      "FLAT,2026-01-31,2026-01-31,0,500,500,0,0,0",
      "FLAT,2026-02-01,2026-02-01,0,0,0,0,0,0",
      "FULL,2026-01-30,2026-01-30,3,0,0,2,1,0",
      "FULL,2026-01-31,2026-01-31,1,0,0,1,0,0",
      "FULL,2026-02-01,2026-02-01,0,0,0,0,0,0",
    ])
  })
}

test "a roll-forward's figures may pass any premium" with scenarios {
  input = " Canceled ,policy,effective,expiry,premium_cents,portfolio\r\n"
    + "2026-01-02,\"X,1\",2026-01-01,2026-01-03,9223372036854775807,a\r\n"
    + "\"2026-01-01\",X2,2026-01-01,2026-01-03,9223372036854775807,b\r\n"
    + "\"\",X3,2026-01-02,2026-01-04,9223372036854775807,b\r\n"
  command = "portfolios - --from 2025-12-31 --to 2026-01-03 --by day --combined --roll-forward"
  with_tool(() => {
    expect run_command(command, input) == printed([
      "portfolio,{reserve_columns}",
      "all,2025-12-31,2025-12-31,0,0,0,0,0,27670116110564327421",
      "all,2026-01-01,2026-01-01,0,18446744073709551614,9223372036854775807,"
        + "4611686018427387904,4611686018427387903,9223372036854775807",
      "all,2026-01-02,2026-01-02,4611686018427387903,9223372036854775807,4611686018427387903,"
        + "4611686018427387904,4611686018427387903,0",
      "all,2026-01-03,2026-01-03,4611686018427387903,0,0,4611686018427387903,0,0",
    ])
  })
}

test "a roll-forward needs no cancelled column" with scenarios {
  input = "policy,premium_cents,effective,expiry\n"
    + "OLD,900,2025-01-01,2025-04-01\nNOW,36500,2025-07-01,2026-07-01\n"
    + "NEW,3100,2026-01-20,2026-02-20\nNEXT,700,2026-02-01,2026-03-01\n"
  with_tool(() => {
    expect run_command("policies - {january} --roll-forward", input) == printed([
      "policy,{reserve_columns}",
      "OLD,2026-01-01,2026-01-31,0,0,0,0,0,0",
      "NOW,2026-01-01,2026-01-31,18100,0,0,3100,15000,0",
      "NEW,2026-01-01,2026-01-31,0,3100,0,1200,1900,0",
      "NEXT,2026-01-01,2026-01-31,0,0,0,0,0,700",
    ])
  })
}
