// A report's lines, gathered until they can be written.
import time { Date }
import ./batch { Batch }
import ./digits { DigitCount }
import ./form { Form }
import ./model
import ./periods { Periods }
import ./reserve { RollForward }
import ./sheet { Sheet, max_sheet_premium }
import ./statement { Figures }

// A short cell is copied in a block of this size, and what follows is written over the excess.
const block = 32

// A period's two cells, with the commas around them.
pub type PeriodCells = [u8; block] where it[period_cells_size - 1] == ','
const period_cells_size = ",YYYY-MM-DD,YYYY-MM-DD,".size

pub fn period_cells(first: Date, last: Date) -> PeriodCells {
  claim are_cells_of(result, first, last)

  var cells = [u8(0); block]
  cells[..period_cells_size].copy_from(",{first},{last},")
  cells
}

pub spec fn are_cells_of(cells: PeriodCells, first: Date, last: Date) -> Bool {
  cells[..period_cells_size] == "," + time.date_text(first) + "," + time.date_text(last) + ","
}

// The figures of a policy or a portfolio, in cents or in dollars, with a row for each period.
pub type Rows = earnings(List<Figures>) | roll_forward(List<RollForward>)

fn Rows.size(self) -> Size {
  match self {
    :earnings(rows) => rows.size
    :roll_forward(rows) => rows.size
  }
}

// The same figures, as the model has them.
pub spec fn Rows.exact(self) -> [model.Row] {
  match self {
    :earnings(rows) => rows.map(row => model.Row.earnings(row.exact()))
    :roll_forward(rows) => rows.map(row => model.Row.roll_forward(row.exact()))
  }
}

// A line of a report.
pub spec fn line_of(label: [u8], cells: PeriodCells, figures: model.Row) -> [u8] {
  start = label + cells[..period_cells_size]
  match figures {
    :earnings(row) => start
      + cell(row.written, ',')
      + cell(row.earned, ',')
      + cell(row.earned_to_date, ',')
      + cell(row.unearned, '\n')
    :roll_forward(row) => start
      + cell(row.opening, ',')
      + cell(row.new, ',')
      + cell(row.returned, ',')
      + cell(row.earned, ',')
      + cell(row.closing, ',')
      + cell(row.advance, '\n')
  }
}

spec fn cell(amount: Int, after: u8) -> [u8] { signed_decimal(amount) + [after] }

// A label's lines for the first `count` periods.
pub spec fn lines_of(
  label: [u8],
  periods: [PeriodCells],
  figures: [model.Row],
  count: Int,
) -> [u8] {
  decreases count

  if not (0 < count <= min(periods.size, figures.size)) { return [] }
  lines_of(label, periods, figures, count - 1)
    + line_of(label, periods[count - 1], figures[count - 1])
}

// The lines of a batch's policies from `first` up to `end`.
pub spec fn policy_lines(
  text: [u8],
  batch: Batch,
  cells: [PeriodCells],
  periods: Periods,
  form: Form,
  first: Int,
  end: Int,
) -> [u8] {
  decreases end - first

  if not (0 <= first < end <= batch.size) { return [] }
  figures = model.statement([batch.policy(end - 1)], periods, form)
  policy_lines(text, batch, cells, periods, form, first, end - 1)
    + lines_of(batch.labels[end - 1].bytes(text), cells, figures, cells.size)
}

pub proof fn policy_lines_join(
  text: [u8],
  batch: Batch,
  cells: [PeriodCells],
  periods: Periods,
  form: Form,
  first: Int,
  middle: Int,
  end: Int,
) {
  require 0 <= first <= middle <= end <= batch.size
  claim policy_lines(text, batch, cells, periods, form, first, end)
    == policy_lines(text, batch, cells, periods, form, first, middle)
      + policy_lines(text, batch, cells, periods, form, middle, end)
}

// The most that's touched in writing a line from a sheet.
const line_room = block + period_cells_size + 6 * 9

// Only the first `size` bytes count. `lines` is scratch space.
pub type Page { bytes: List<u8> = [], pub readonly size: Size = 0, lines: List<u8> = [] }
  claim @size <= @bytes.size

pub fn Page.new() -> Page { Page {} }

pub fn Page.text(self) -> [u8] { @bytes[..@size] }

pub fn Page.clear(edit self) {
  claim @text() == []

  @size = 0
}

// Adds a line for each period, with any label and any figures.
pub fn Page.add_lines(edit self, label: [u8], periods: [PeriodCells], figures: Rows) {
  require figures.size() == periods.size
  claim @text() == (old self).text() + lines_of(label, periods, figures.exact(), periods.size)

  @lines.clear()
  format_lines(edit @lines, label, periods, figures)
  @bytes.grow_to(@size + @lines.size, 0)
  @bytes[@size..@size + @lines.size].copy_from(@lines)
  @size += @lines.size
}

pub fn format_lines(edit out: List<u8>, label: [u8], periods: [PeriodCells], figures: Rows) {
  require figures.size() == periods.size
  claim out == old out + lines_of(label, periods, figures.exact(), periods.size)

  for at, cells in periods {
    invariant out == old out + lines_of(label, periods, figures.exact(), at)

    out.extend(label)
    out.extend(cells[..period_cells_size - 1])
    match figures {
      :earnings(rows) => {
        Figures { written, earned, earned_to_date, unearned } = rows[at]
        for amount in [written, earned, earned_to_date, unearned] { add_amount(edit out, amount) }
      }
      :roll_forward(rows) => {
        RollForward { opening, new, returned, earned, closing, advance } = rows[at]
        for amount in [opening, new, returned, earned, closing, advance] {
          add_amount(edit out, amount)
        }
      }
    }

    out.push('\n')
  }
}

// Nearly every amount fits in an Int, which is several times as quick to print.
fn add_amount(edit out: List<u8>, amount: i128) {
  claim out == old out + "," + signed_decimal(amount)

  out.push(',')
  if Int.of(amount) is some(cents) { out.extend_number(cents, 10) } else { out.extend("{amount}") }
}

// Adds the lines of a batch's policies from `first` on. Returns the first policy whose id is too
// long for that or that isn't on the sheet, or else the batch's size.
pub fn Page.add_sheet(
  edit self,
  text: [u8],
  batch: Batch,
  sheet: Sheet,
  periods: [PeriodCells],
  form: Form,
  first: Size,
  dates: ProofOnly<Periods>,
) -> Size {
  proved require first <= batch.size,
    sheet.is_of(batch, dates, form),
    periods.size == dates.dates.size - 1
  claim first <= result <= batch.size
  claim @text()
    == (old self).text() + policy_lines(text, batch, periods, dates, form, first, result)

  @bytes.grow_to(@size + (batch.size - first) * periods.size * line_room, 0)
  (row, size) = copy_sheet(edit @bytes[@size..], text, batch, sheet, periods, form, first, dates)
  @size += size
  row
}

simd fn copy_sheet(
  edit out: [u8],
  text: [u8],
  batch: Batch,
  sheet: Sheet,
  periods: [PeriodCells],
  form: Form,
  first: Size,
  dates: ProofOnly<Periods>,
) -> (Size, Size) {
  proved require first <= batch.size,
    sheet.is_of(batch, dates, form),
    periods.size == dates.dates.size - 1
  claim first <= result.0 <= batch.size and result.1 <= out.size
  claim out[..result.1] == policy_lines(text, batch, periods, dates, form, first, result.0)

  // Each form gets a copy of the loop. With one period, as is usual, that copy has no inner one.
  match (form, periods.size) {
    (:earnings, 1) =>
      copy_lines(edit out, text, batch, sheet, periods[..1], :earnings, first, dates)
    (:earnings, _) => copy_lines(edit out, text, batch, sheet, periods, :earnings, first, dates)
    else => copy_lines(edit out, text, batch, sheet, periods, :roll_forward, first, dates)
  }
}

inline fn copy_lines(
  edit out: [u8],
  text: [u8],
  batch: Batch,
  sheet: Sheet,
  periods: [PeriodCells],
  form: Form,
  first: Size,
  dates: ProofOnly<Periods>,
) -> (Size, Size) {
  proved require first <= batch.size,
    sheet.is_of(batch, dates, form),
    periods.size == dates.dates.size - 1
  claim first <= result.0 <= batch.size and result.1 <= out.size
  claim out[..result.1] == policy_lines(text, batch, periods, dates, form, first, result.0)

  rows = batch.size
  counts = sheet.digits.counts[..form.width() * periods.size * rows]
  digits = sheet.digits.text[..8 * counts.size + 8]
  var size: Size = 0
  for row in first..rows {
    invariant out[..size] == policy_lines(text, batch, periods, dates, form, first, row)

    id = batch.labels[row]
    if id.size > block or batch.premiums[row] > max_sheet_premium { return (row, size) }
    spec figures = model.statement([batch.policy(row)], dates, form)
    spec earlier = out[..size]
    for at, cells in periods {
      invariant out[..size] == earlier + lines_of(id.bytes(text), periods, figures, at)

      prove sheet.shows(rows, row, at, figures[at])
      edit line = out[size..size + line_room]
      line[..block].copy_from(text[id.start..id.start + block])
      line[id.size..id.size + block].copy_from(cells)
      var end = id.size + period_cells_size
      number = form.width() * at * rows + row
      end = put(edit line, end, digits, counts, number, ',')
      end = put(edit line, end, digits, counts, number + rows, ',')
      end = put(edit line, end, digits, counts, number + 2 * rows, ',')
      if form is :roll_forward {
        end = put(edit line, end, digits, counts, number + 3 * rows, ',')
        end = put(edit line, end, digits, counts, number + 4 * rows, ',')
      }

      end = put(edit line, end, digits, counts, number + (form.width() - 1) * rows, '\n')
      prove line[..end] == line_of(id.bytes(text), cells, figures[at])
      size += end
    }
  }

  (rows, size)
}

// Writes a number and the byte after it, and returns where that ends.
inline fn put(
  edit line: [u8],
  at: Size,
  digits: [u8],
  counts: [DigitCount],
  number: Size,
  after: u8,
) -> Size {
  claim number < counts.size and 8 * number + 8 <= digits.size and at < result <= line.size
  claim line[..result]
    == (old line)[..at] + digits[8 * number + 8 - counts[number]..8 * number + 8] + [after]

  count = Int(counts[number])
  line.store_le64(at, digits.load_le64(8 * number + 8 - count))
  line[at + count] = after
  at + count + 1
}
