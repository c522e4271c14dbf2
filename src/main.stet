// The command line of `earn`, and all of its input and output.
import big { Nat }
import cli
import io
import system
import time { Date }
import ./bench
import ./book { Book }
import ./control { Expected, WrongTotals }
import ./form { Form, Unit }
import ./generate
import ./ledger
import ./periods { Periods, Step }
import ./problem { InvalidBook }
import ./report { Report }
import ./source { Source }
import ./statement { Method }

// Earns insurance premium day by day, in whole cents.
type Command =
  | policies(book: cli.FileOrDash, PolicyOptions)       // report on each policy
  | portfolios(book: cli.FileOrDash, PortfolioOptions)  // roll each portfolio up by month
  | generate(policies: Size, GenerateOptions)           // print a made-up book
  | bench(BenchOptions)                                 // time both methods on made-up books

// The two reports share only their first and last options, since `--help` lists them in this order
// and `--by` has a default for each. Their `where` isn't on Dates, so that it's checked last.
data PolicyOptions {
  dates: Dates,
  step: Step = :range,              // the period of a row
  method: Method = :running_total,  // both give the same figures
  roll_forward: Bool,               // show how the unearned reserve moved
  totals: ControlTotals,
} where dates.from <= dates.to, "--from is after --to"

data PortfolioOptions {
  dates: Dates,
  step: Step = :month,              // the period of a row
  method: Method = :running_total,  // both give the same figures
  combined: Bool,                   // treat the whole book as one portfolio
  roll_forward: Bool,               // show how the unearned reserve moved
  whole_dollars: Bool,              // round the figures to dollars, so that each row still adds up
  totals: ControlTotals,
} where dates.from <= dates.to, "--from is after --to"

data Dates {
  from: Date,  // the first as-of date, as YYYY-MM-DD
  to: Date,    // the last as-of date
}

data ControlTotals {
  expect_rows: Nat?,   // refuse the book unless it has N policy rows
  expect_cents: Nat?,  // refuse the book unless its premiums add up to N
}

data GenerateOptions {
  seed: Int = 1,  // the same seed gives the same book
}

data BenchOptions {
  up_to: BookSize = 1_000_000,  // the number of policies in the largest book
  seed: Int = 1,                // the same seed gives the same books
}

type BookSize = Size where it >= 1

Command is cli.Cli
Dates is cli.Cli
PolicyOptions is cli.Cli { step as "--by", method as "--method" }
PortfolioOptions is cli.Cli { step as "--by", method as "--method" }

ControlTotals is cli.Cli {
  expect_rows as "--expect-rows N", expect_cents as "--expect-cents N"
}

GenerateOptions is cli.Cli
BenchOptions is cli.Cli

// Fails if the output is lost, so that a report that was cut short never passes for a whole one.
fn print(bytes: [u8]) {
  io.write_stdout(bytes) catch e { fail OutputLost { reason: e } }
}

type OutputLost { reason: io.Error }

fn form_of(is_roll_forward: Bool) -> Form {
  if is_roll_forward { :roll_forward } else { :earnings }
}

fn ControlTotals.expected(self) -> Expected {
  Expected { rows: @expect_rows, cents: @expect_cents }
}

spec fn has_passed(totals: ControlTotals) -> Bool {
  Expected.check(Expected { rows: totals.expect_rows, cents: totals.expect_cents }) returned _
}

fn run(command: Command) {
  // Nothing of a report is printed until every row of the book has been read and found valid.
  claim before print(_) {
    match command {
      :policies(_, _) => Book.check returned _
      :portfolios(_, _) => ledger.read_portfolios returned _
      else => true
    }
  }

  // Nor until the book's totals have passed the check against those on the command line.
  claim before print(_) {
    match command {
      :policies(_, options) => has_passed(options.totals)
      :portfolios(_, options) => has_passed(options.totals)
      else => true
    }
  }

  // A book's file is only read in ways that notice if it changes.
  claim never uses files except [source.open, Source.read]

  // Nothing is printed in any other way, so lost output is always a failure.
  claim never uses Stdout except [print]

  match command {
    :policies(file, options) => {
      periods = Periods(options.dates.from, options.dates.to, options.step)
      input = source.open(file.path())
      book = Book(input, report.policies_piece_bytes(periods), options.totals.expected())
      Report(periods, options.method, form_of(options.roll_forward))
        .write_policies(book.check(), print)
    }
    :portfolios(file, options) => {
      periods = Periods(options.dates.from, options.dates.to, options.step)
      input = source.open(file.path())
      book = Book(input, expected: options.totals.expected())
      form = form_of(options.roll_forward)
      portfolios = ledger.read_portfolios(book, periods, options.method, options.combined, form)
      unit: Unit = if options.whole_dollars { :dollars } else { :cents }
      Report(periods, options.method, form).write_portfolios(portfolios, print, unit)
    }
    :generate(size, options) => generate.write_book(size, options.seed, print)
    :bench(options) => bench.run(options.up_to, options.seed, print)
  }
}

fn complain(exit_code: u8, message: Str) -> u8 {
  io.report(exit_code, "earn: {system.unquoted_line(message)}")
}

fn main() -> u8 {
  command = cli.read<Command>("earn", reject_repeats: true) catch e { return cli.report(e) }
  run(command) catch failure {
    return match failure {
      InvalidBook(e) => complain(1, "line {e.line}: {e.problem.message()}")
      WrongTotals(e) => {
        for message in e.messages { _ = complain(1, message) }
        1
      }
      io.Error(e) => complain(2, "{e}")
      OutputLost(e) => complain(3, "the output is incomplete: {e.reason}")
    }
  }

  0
}
