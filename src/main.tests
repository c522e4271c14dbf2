// These tests run the real main on a simulated machine.
import server/scenarios { CommandResult, run_command, start_command }

const sample = """
  policy,portfolio,premium_cents,effective,expiry
  H-1,home,120000,2026-01-01,2027-01-01
  "A,2",auto,100,2026-01-30,2026-02-02
  H-3,home,5000,2026-03-01,2026-04-01
  """

const columns = "from,to,written_cents,earned_cents,earned_to_date_cents,unearned_cents"

fn with_tool(scene: fn()) {
  scenarios.run(main, autostart: false, files: [("book.csv", sample)], scene)
}

fn printed(lines: [Str]) -> CommandResult { CommandResult { stdout: lines.join("\n") + "\n" } }

fn refused(exit_code: u8, message: Str) -> CommandResult {
  CommandResult { exit_code, stderr: "earn: {message}\n" }
}

test "each policy has a row for the range" with scenarios {
  method = each("", "--method running-total", "--method day-by-day")
  with_tool(() => {
    expect run_command("policies book.csv --from 2026-02-01 --to 2026-02-28 {method}") == printed([
      "policy,{columns}",
      "H-1,2026-02-01,2026-02-28,120000,9212,19411,100589",
      "\"A,2\",2026-02-01,2026-02-28,100,33,100,0",
      "H-3,2026-02-01,2026-02-28,5000,0,0,5000",
    ])
  })
}

test "a policy can have a row for each as-of date" with scenarios {
  input = "policy,premium_cents,effective,expiry\nP,100,2028-02-28,2028-03-02\n"
  with_tool(() => {
    expect run_command("policies - --from 2028-02-27 --to 2028-03-02 --by day", input) == printed([
      "policy,{columns}",
      "P,2028-02-27,2028-02-27,100,0,0,100",
      "P,2028-02-28,2028-02-28,100,34,34,66",
      "P,2028-02-29,2028-02-29,100,33,67,33",
      "P,2028-03-01,2028-03-01,100,33,100,0",
      "P,2028-03-02,2028-03-02,100,0,100,0",
    ])
  })
}

test "a bad row means no report at all" with scenarios {
  with_tool(() => {
    expect run_command(
      "policies - --from 2026-01-01 --to 2026-01-31",
      sample + "\nX,home,1,2026-01-01,2026-01-01",
    ) == refused(1, "line 5: expiry must be later than effective")
  })
}

test "a wrong command line or a missing book exits with 2" with scenarios {
  with_tool(() => {
    expect run_command("policies x --from 2026-01-01 --to 2026-01-31")
      == refused(2, "\"x\": no such file or folder")

    backward = run_command("policies book.csv --from 2026-01-02 --to 2026-01-01")
    expect backward.exit_code == 2 and backward.stderr.contains("--from is after --to")
  })
}

test "lost output exits with 3" with scenarios {
  with_tool(() => {
    process = start_command("policies book.csv --from 2026-01-01 --to 2026-01-31")
    process.close_output()
    expect process.wait_for_exit(1m) == 3
  })
}
