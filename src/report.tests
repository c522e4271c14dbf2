import sim
import time { Date }
import ./batch { Span }
import ./book { Book }
import ./fixtures { Paper, Printer, periods_of }
import ./generate
import ./periods { Step }
import ./plain
import ./policy { Policy }
import ./source { Source }

// ## Portfolios
fn report_on(portfolios: [Portfolio]) -> List<Text> {
  var bytes = List<u8>()
  Report(periods_of(0, 0, :day), :running_total)
    .write_portfolios(portfolios, piece => bytes.extend(piece))
  (bytes.utf8() else panic("a report is text")).lines()[1..].map(line => "{line}")
}

test "each item is written once and in order, however many jobs there are" {
  count = each(0, 1, 63, 64, 65, 127, 128, 1000)
  portfolios = List.filled_by(count, at => Portfolio { name: "{at}", policies: [] })
  expect report_on(portfolios) == List.filled_by(count, at => "{at},1970-01-01,1970-01-01,0,0,0,0")
}

test "names are quoted where CSV needs it, and no amount is too large" {
  policies = List.filled(2, Policy { premium: Int.max_value(), effective: 1, expiry: 2 })
  expect report_on([Portfolio { name: `"a", b`, policies }])
    == [`"""a"", b",1970-01-01,1970-01-01,18446744073709551614,0,0,18446744073709551614`]
}

// ## Policies
pub const spring =
  Periods(Date { year: 2026, month: 3, day: 9 }, Date { year: 2026, month: 5, day: 2 }, :month)

fn policies_report(report: Report, bytes: [u8], piece_bytes: Size) -> List<u8> {
  with Printer = Paper() {
    input = Source.memory(bytes)
    begun = Book(input, piece_bytes, plain.allowing_empty(bytes))
    report.write_policies(begun.check(), more => Printer.print(more))
    Printer.contents()
  }
}

// The same report, made the plain way.
pub fn plain_policies_report(periods: Periods, bytes: [u8], form: Form = :earnings) -> List<u8> {
  var text = "policy,from,to,{form.headings(:cents)}\n"
  spans = periods.spans()
  for row in plain.read(bytes) {
    needs_quoting = row.id.bytes.any(byte => byte is ',' | '"' | '\r' | '\n')
    id = if needs_quoting { "\"{row.id.replace("\"", "\"\"")}\"" } else { "{row.id}" }
    if form is :roll_forward {
      for at, each in reserve.roll_forward([row.policy], [], periods, :day_by_day) {
        text.add("{id},{spans[at].0},{spans[at].1},{each.opening},{each.new},{each.returned},")
        text.add("{each.earned},{each.closing},{each.advance}\n")
      }

      continue
    }

    for at, each in statement.figures([row.policy], periods, :day_by_day) {
      text.add("{id},{spans[at].0},{spans[at].1},{each.written},{each.earned},")
      text.add("{each.earned_to_date},{each.unearned}\n")
    }
  }

  text.into_bytes()
}

test "generated books give the plain report" (size: u8, extra_days: u8, step: Step) {
  bytes = plain.any_book(size % 64)
  from = 20_400 + Sim.below(400)
  to = from + if step is :day { extra_days % 4 } else { extra_days }
  periods = periods_of(from, to, step)
  form = sim.one_of(Form.all)
  report = Report(periods, sim.one_of([Method.running_total, Method.day_by_day]), form)
  expect policies_report(report, bytes, sim.one_of([1 << 20, 500]))
    == plain_policies_report(periods, bytes, form)
}

test "cores that work at the same time write the policies in order" {
  bytes = generate.book_bytes(8, seed: 1)
  expected = plain_policies_report(spring, bytes)
  simulate(() => {
    expect policies_report(Report(spring, :running_total), bytes, piece_bytes: 60) == expected
  })
}

test "ids and premiums on each side of what a sheet takes" {
  var text = "policy,premium_cents,effective,expiry\n"
  for size in [0, 31, 32, 33] {
    for premium in [0, 99_999_999, 100_000_000] {
      text.add("{"x".repeat(size)},{premium},2026-01-01,2027-01-01\n")
      text.add("{"x".repeat(size)},{premium},2026-04-09,2026-04-10\n")
    }
  }

  form = each(Form.all)
  expect policies_report(Report(spring, :running_total, form), text, 1 << 20)
    == plain_policies_report(spring, text, form)
}

test "every way that a short policy and its cancellation can lie across a short range" {
  var text = "policy,premium_cents,effective,expiry,cancelled\n"
  for effective in -4..5 {
    for expiry in effective + 1..effective + 5 {
      for cancelled in effective..=expiry {
        dates = [effective, expiry, cancelled].map(day => "{Date.from_day_number(day)}")
        text.add("p,103,{dates.join(",")}\n")
      }
    }
  }

  periods = periods_of(0, 2, each(Step.day, Step.range))
  form = each(Form.all)
  expect policies_report(Report(periods, :running_total, form), text, 1 << 20)
    == plain_policies_report(periods, text, form)
}

test "from its cancellation date on, a policy's written premium is just what it has earned" {
  var desk = Desk {}, batch = Batch()
  policy = Policy { premium: 100, effective: 0, expiry: 3, days_cancelled: 1 }
  batch.push(Span { start: 0, size: 1 }, policy)
  report = Report(periods_of(0, 3, :day), each(Method.all))
  expect report.add_policies(edit desk, "p".repeat(40), batch, 0) == 1
  expect desk.page.text().utf8_lossy().lines() == [
    "p,1970-01-01,1970-01-01,100,34,34,66",
    "p,1970-01-02,1970-01-02,100,33,67,33",
    "p,1970-01-03,1970-01-03,67,0,67,0",
    "p,1970-01-04,1970-01-04,67,0,67,0",
  ]
}
