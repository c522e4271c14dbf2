// Times both methods on generated books of growing size.
import crc
import time { Date }
import extra/timing
import ./book { Book }
import ./generate
import ./ledger
import ./periods { Periods }
import ./policy { Policy }
import ./report { Report }
import ./source { Source }
import ./statement { Method }

const smallest_size = 1000

// The close that is timed is December's, in the last year of the generated policies.
const year_start = Date { year: 2026, month: 1, day: 1 }
const month_start = Date { year: 2026, month: 12, day: 1 }
const month_end = Date { year: 2026, month: 12, day: 31 }

const heading = """
  roll-up: a year's monthly figures for a book in memory, on one core
  close:   from CSV to the portfolio and policy reports, on all cores, without the disk

                        ns per policy              ms per book
    policies  job       running total  day by day  running total  day by day  speedup
  """

// Prints the rows for each size as soon as they're known. The largest book has `largest` policies.
pub fn run<E>(largest: Size, seed: Int, write: fn([u8]) fails E) {
  write("{heading}\n")
  for size in sizes(largest) { write(time_book(size, seed)) }
  write("\nThe two methods gave the same figures for every policy and every month.\n")
}

fn sizes(largest: Size) -> List<Size> {
  var all = List<Size>(), size = smallest_size
  while size < largest {
    all.push(size)
    size *= 10
  }

  all + [largest]
}

fn time_book(size: Size, seed: Int) -> Text {
  text = Source.memory(generate.book_bytes(size, seed))
  year = Periods(year_start, month_end, :month)
  month = Periods(month_start, month_end, :month)
  policies = ledger.read_portfolios(Book(text), year, :day_by_day, are_combined: true)[0].policies

  agree = methods_agree(policies, year)
    and (every at in 0..size { methods_agree(policies[at..at + 1], year) })
    and close_checksum(text, year, month, :running_total)
      == close_checksum(text, year, month, :day_by_day)
  if not agree { panic("the two methods gave different figures") }

  in_memory = timing.inputs([policies[..]])
  to_close = timing.inputs([(year, month)])
  roll_ups = time_methods(in_memory, (each, method) => statement.figures(each, year, method))
  closes = time_methods(to_close, (each, method) => close(text, each.0, each.1, method, _ => {}))
  row(size, "roll-up", roll_ups) + row(size, "close", closes)
}

fn methods_agree(policies: [Policy], periods: Periods) -> Bool {
  statement.figures(policies, periods, :running_total)
    == statement.figures(policies, periods, :day_by_day)
}

// Makes both reports as their commands do.
fn close(
  source: Source,
  year: Periods,
  month: Periods,
  method: Method,
  write: concurrent fn([u8]),
) {
  portfolios = ledger.read_portfolios(Book(source), year, method, are_combined: false)
  Report(year, method).write_portfolios(portfolios, write)
  book = Book(source, report.policies_piece_bytes(month))
  Report(month, method).write_policies(book.check(), write)
}

type Checksum { so_far: u64 = 0 }

fn Checksum.add(edit self, bytes: [u8]) { @so_far = crc.crc64(@so_far, bytes) }

fn Checksum.value(self) -> u64 { @so_far }

locked port Written = Checksum { add, value }

fn close_checksum(source: Source, year: Periods, month: Periods, method: Method) -> u64 {
  with Written = Checksum {} {
    close(source, year, month, method, bytes => Written.add(bytes))
    Written.value()
  }
}

// The median time of a job by each method, in nanoseconds.
data Times { running_total: F64, day_by_day: F64 }

fn time_methods<I, R: Owned + Equal, E>(
  inputs: timing.Inputs<I>,
  job: fn(I, Method) -> R fails E,
) -> Times {
  timed = timing.run(timing.Options { time_per_case: 200ms, rounds: 20 }, (edit bench) => {
    bench.time("running total", inputs, input => job(input, :running_total))
    bench.time("day by day", inputs, input => job(input, :day_by_day))
  })

  Times { running_total: timed.cases[0].median(), day_by_day: timed.cases[1].median() }
}

fn row(size: Size, job: Str, times: Times) -> Text {
  Times { running_total: fast, day_by_day: naive } = times
  speedup = if fast > 0.0 { "{(naive / fast).to_fixed(1)}x" } else { "-" }
  "{size.with_commas().pad_start(10)}  {job.pad_end(8)}"
    + (fast / F64(size)).to_fixed(1).pad_start(15)
    + (naive / F64(size)).to_fixed(1).pad_start(12)
    + (fast / 1e6).to_fixed(2).pad_start(15)
    + (naive / 1e6).to_fixed(2).pad_start(12)
    + "{speedup.pad_start(9)}\n"
}
