// These tests change a book's file while a report is reading it.
import big { Nat }
import file_details
import sim
import system { Disk, FakeDisk, OpenFile }
import tasks
import time { Date }
import ./book { Book }
import ./control { Expected, WrongTotals }
import ./fixtures { Paper, Printer }
import ./form { Form }
import ./generate
import ./ledger
import ./periods { Periods }
import ./plain
import ./problem { InvalidBook }
import ./report { Report, plain_policies_report, spring }

with Fs, Disk, FileInfo, FileControl = FakeDisk.new()

// ## An overwrite at any moment, which keeps the file's size and time
type Countdown { bytes_left: Int }

// Returns how many of this read's bytes come before the overwrite.
fn Countdown.count(edit self, size: Int) -> Int {
  unchanged = min(size, @bytes_left)
  @bytes_left -= unchanged
  unchanged
}

locked port Reads = Countdown { count }

// Once the countdown has ended, even in the middle of a read, the file has these bytes.
type Overwriter { later: List<u8> }

fn Overwriter.overwrite(self, at: Int, edit bytes: [u8]) {
  unchanged = Reads.count(bytes.size)
  bytes[unchanged..].copy_from(@later[at + unchanged..at + bytes.size])
}

Overwriter is Disk {
  fn read_at(self, file: OpenFile, at: Int, edit into: [u8]) -> Disk.read_at {
    answer = Disk.read_at(file, at, edit into)
    if answer is :ok(size) { @overwrite(at, edit into[..size]) }
    answer
  }

  fn read_at_yielding(self, file: OpenFile, at: Int, edit into: [u8]) -> Disk.read_at_yielding {
    answer = Disk.read_at_yielding(file, at, edit into)
    if answer is :ok(size) { @overwrite(at, edit into[..size]) }
    answer
  }

  forward open, open_like, open_to_change, open_above, save_target, draft, draft_in_turn, draft_like
  forward create_to_replace, publish, copy_range, write_at, sync, sync_yielding
  forward resize, reserve, truncate_and_reopen, size, stat_file, lock, is_locked, sync_parent
  forward unlink, keep_open, free_space, close, real_path
}

type Command = policies | portfolios
data Request { command: Command, piece_bytes: Size, expected: Expected = Expected {} }

type Ending = reported | bad_book(Text) | wrong_totals(List<Text>) | changed
data Outcome { ending: Ending, printed: List<u8> }

const march =
  Periods(Date { year: 2026, month: 3, day: 1 }, Date { year: 2026, month: 3, day: 31 }, :range)

fn write_report(request: Request, input: Source) {
  report = Report(march, :running_total)
  begun = Book(input, request.piece_bytes, request.expected)
  match request.command {
    :policies => report.write_policies(begun.check(), more => Printer.print(more))
    :portfolios => {
      portfolios = ledger.read_portfolios(begun, march, :running_total, false)
      report.write_portfolios(portfolios, more => Printer.print(more))
    }
  }
}

fn outcome_of(request: Request, open_book: fn() -> Source fails io.Error) -> Outcome {
  with Printer = Paper() {
    ending = {
      write_report(request, open_book())
      Ending.reported
    } catch failure {
      match failure {
        InvalidBook(e) => :bad_book("{e.line}: {e.problem.message()}")
        WrongTotals(e) => :wrong_totals(e.messages)
        io.Error(e) => if e.reason is :changed { :changed } else { fail e }
      }
    }

    Outcome { ending, printed: Printer.contents() }
  }
}

// A small file is held in memory, unless it's opened as a large one would be.
fn open_book(is_held: Bool) -> Source {
  if is_held { return open("book.csv") }
  file = io.open("book.csv")
  opened = file.stat()
  :file(file, opened)
}

// Whatever is printed or refused is just what one version gives. Returns what was found.
fn expect_one_version(
  request: Request,
  first: [u8],
  later: [u8],
  moment: Int,
  is_held: Bool,
) -> Outcome {
  require first.size == later.size

  versions = [outcome_of(request, () => :memory(first)), outcome_of(request, () => :memory(later))]
  Fs.files["book.csv"] = first
  found = with Reads = Countdown { bytes_left: moment }, Disk = Overwriter { later } {
    outcome_of(request, () => open_book(is_held))
  }

  if moment == 0 { expect found == versions[1] }
  if found.ending is :changed {
    expect first != later

    // A mix can lack the bad rows of its versions, which have no report to compare its start with.
    expect versions.any(version => version.printed.starts_with(found.printed))
      or versions.any(version => version.ending is :bad_book(_))
  } else {
    expect versions.has(found)
  }

  found
}

const first_book = "policy,portfolio,premium_cents,effective,expiry\n"
  + "a,home,10000,2026-01-01,2027-01-01\n".repeat(3)

// The premiums differ, or the columns, or where the rows end and whether they're in quotes.
const later_books: List<Text> = [
  first_book.replace("10000", "20000"),
  first_book.replace("policy,portfolio", "portfolio,policy").replace("10000", "20000"),
  first_book
    .replace("policy,portfolio,premium_cents", "premium_cents,policy,portfolio")
    .replace("a,home,10000", "20000,a,home"),
  "policy,portfolio,premium_cents,effective,expiry\n"
    + "\"b\n{"x".repeat(37)}\",auto,7,2026-01-01,2027-01-01\nc,auto,7000,2026-01-01,2027-01-01\n",
]

test "a report is of one version, after whichever byte the file is overwritten" {
  set_time_limit(120s)
  later = each(later_books)
  request = Request { command: each(Command.all), piece_bytes: 40 }
  is_held = each(false, true)
  for moment in 0..5 * first_book.size {
    _ = expect_one_version(request, first_book, later, moment, is_held)
  }

  expect expect_one_version(request, first_book, later, 1 << 20, is_held)
    == outcome_of(request, () => :memory(first_book.bytes))
}

test "a small file that's overwritten is read again, and gives a report" {
  request = Request { command: each(Command.all), piece_bytes: 40 }
  for moment in 0..3 * first_book.size {
    expect expect_one_version(request, first_book, later_books[0], moment, is_held: true).ending
      is :reported
  }
}

test "the totals that pass or are said to differ are those of one version" {
  expected = Expected { cents: Nat.from_u64(each(30_000, 40_000)) }
  request = Request { command: each(Command.all), piece_bytes: 40, expected }
  for moment in 0..5 * first_book.size {
    _ = expect_one_version(request, first_book, later_books[0], moment, is_held: false)
  }
}

test "two bad books give no report, though a mix of them has no bad row" {
  first = first_book[..first_book.size - 2] + "x\n"
  later = first_book.replace("expiry\na,home,1", "expiry\na,home,x")
  request = Request { command: each(Command.all), piece_bytes: 1 << 20 }
  for moment in 0..5 * first_book.size {
    expect expect_one_version(request, first, later, moment, is_held: false).ending is not :reported
  }
}

test "a book isn't said to have no rows when only a mix of two versions has none" {
  (header, some(body)) = first_book.cut('\n') else panic("it has rows")
  blank = "\n".repeat(body.size)
  (first, later) = ("{header}\n{blank}{body}", "{header}\n{body}{blank}")
  request = Request { command: each(Command.all), piece_bytes: 1 << 20 }
  for moment in 0..3 * first.size {
    _ = expect_one_version(request, first, later, moment, is_held: false)
  }
}

test "a header of any length has the same checksum when it's read again" {
  size = each(0, 1, checksum_chunk, checksum_chunk + 1, 2 * checksum_chunk + 7)
  bytes = List.filled_by(3 * checksum_chunk, at => u8(at % 251))
  Fs.files["book.csv"] = bytes
  expect open("book.csv").read_checksum(size) == crc.crc64(0, bytes[..size])
}

test "cores that read at the same time give a report of one version" {
  request = Request { command: each(Command.all), piece_bytes: 40 }
  moment = each(250, 400, 600)
  simulate(only: [], () => {
    _ = expect_one_version(request, first_book, later_books[0], moment, is_held: false)
  })
}

fn any_version(size: Int) -> List<u8> {
  var bytes = plain.any_book(size)
  if Sim.below(4) == 1 { plain.damage(edit bytes) }
  bytes
}

test "any book that's overwritten by any other gives the outcome of one, or fails as changed" (
  size: u8,
  command: Command,
) {
  var first = any_version(size % 16), later = any_version(size % 16)
  first.grow_to(later.size, '\n')
  later.grow_to(first.size, '\n')
  request = Request { command, piece_bytes: sim.one_of([1 << 20, 200, 30]) }
  moment = Sim.below(first.size * sim.one_of([2, 4, 20]))
  _ = expect_one_version(request, first, later, moment, is_held: Sim.below(4) == 1)
}

// ## A large file that changes between the steps of a report
const changing_book = generate.book_bytes(1700, seed: 1)

// Each of these is where to write in `changing_book`, and what.
const changes: List<(Size, List<u8>)> = [
  (changing_book.size - 3, copy "01".bytes),
  (changing_book.size - 3, copy "xx".bytes),
  (changing_book.size, copy "P,home,1,2026-01-01,2026-01-02\n".bytes),
  (0, generate.book_bytes(1800, seed: 2)),
]

fn open_changing_book() -> Source {
  io.save("book.csv", changing_book)
  input = open("book.csv")
  _ = tasks.sleep(1s)
  input
}

fn make_change(change: (Size, List<u8>)) {
  io.open_to_write("book.csv").write_at(change.0, change.1)
}

test "a file that changes while policies are printed fails the report, and no new row is printed" {
  change = each(changes)
  input = open_changing_book()
  with Printer = Paper() {
    expect Report(spring, :running_total).write_policies(Book(input).check(), more => {
      if more.starts_with("policy,") { make_change(change) }
      Printer.print(more)
    }) fails io.Error { reason: :changed, .. }

    expect Printer.contents() == "policy,from,to,{Form.earnings.headings(:cents)}\n".bytes
  }
}

test "a file that changes after its header is read gives no portfolios, and isn't called a bad book" {
  input = open_changing_book()
  begun = Book(input)
  make_change(each(changes))
  expect ledger.read_portfolios(begun, spring, :running_total, false) fails io.Error {
    reason: :changed,
    ..,
  }
}

test "a row that goes bad after the check fails the report, even if the file looks the same" {
  io.save("book.csv", changing_book)
  input = open("book.csv")
  opened = io.stat("book.csv") else panic("it was just saved")
  expect Report(spring, :running_total).write_policies(Book(input).check(), more => {
    if not more.starts_with("policy,") { return }
    make_change(changes[1])
    file_details.set_times("book.csv", opened.modified, opened.modified)
  }) fails io.Error { reason: :changed, .. }

  expect io.stat("book.csv") == opened
}

// Overwrites the book in place with one of the same size, and puts its modification time back.
fn overwrite_unseen(bytes: [u8]) {
  before = io.stat("book.csv") else panic("it has been saved")
  make_change((0, bytes))
  file_details.set_times("book.csv", before.modified, before.modified)
  expect io.stat("book.csv") == before
}

fn even_book(header: Str, premium: Int) -> Text {
  "{header},premium_cents,effective,expiry\n" + "p,h,{premium},2026-01-01,2027-01-01\n".repeat(2200)
}

test "policies fails if the rows change once it has begun to print, though the file looks the same" {
  first = even_book("policy,portfolio", 10_000)
  io.save("book.csv", first)
  input = open("book.csv")
  with Printer = Paper() {
    expect Report(spring, :running_total).write_policies(Book(input, 1024).check(), more => {
      if more.starts_with("p,") { overwrite_unseen(even_book("policy,portfolio", 20_000)) }
      Printer.print(more)
    }) fails io.Error { reason: :changed, .. }

    expect plain_policies_report(spring, first).starts_with(Printer.contents())
  }
}

test "portfolios fails if new rows come under the old header, though the file looks the same" {
  io.save("book.csv", even_book("policy,portfolio", 10_000))
  input = open("book.csv")
  begun = Book(input)
  overwrite_unseen(even_book("portfolio,policy", 20_000))
  expect ledger.read_portfolios(begun, spring, :running_total, false) fails io.Error {
    reason: :changed,
    ..,
  }
}

test "a file that's replaced by a new one of the same name gives the report of the old" {
  input = open_changing_book()
  io.save("book.csv", generate.book_bytes(1800, seed: 2))
  with Printer = Paper() {
    Report(spring, :running_total).write_policies(Book(input).check(), more => Printer.print(more))
    expect Printer.contents() == plain_policies_report(spring, changing_book)
  }
}
