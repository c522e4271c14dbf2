// Writes statements as CSV.
import parallel
import time { Date }
import ./batch { Batch }
import ./book { CheckedBook }
import ./dollars
import ./form { Form, Unit }
import ./model
import ./page { Page, PeriodCells, Rows }
import ./periods { Periods }
import ./policy { Policy }
import ./portfolio { Portfolio }
import ./reserve
import ./rounding
import ./rows
import ./sheet { Sheet }
import ./statement { Method }
import ./tally { Tally }
import ./turns { Turn }

// Portfolios' rows are formatted on all cores, in jobs of about this size, and written a batch of
// jobs at a time.
const rows_per_job = 1024
const jobs_per_batch = 64
const max_rows_per_batch = 1 << 20

pub type Report { periods: Periods, method: Method, form: Form, period_cells: List<PeriodCells> }
  claim @period_cells.size == @periods.dates.size - 1
  claim every at, cells in @period_cells {
    page.are_cells_of(
      cells,
      Date.from_day_number(@periods.dates[at] + 1),
      Date.from_day_number(@periods.dates[at + 1]),
    )
  }

pub fn Report.new(take periods: Periods, method: Method, form: Form = :earnings) -> Report {
  claim result.periods == periods and result.method == method and result.form == form

  period_cells = periods.spans().map(((first, last)) => page.period_cells(first, last))
  Report { periods, method, form, period_cells }
}

// A core holds its piece's rows until it's that piece's turn, unless they pass this size.
const max_page_bytes = 1 << 22

// The size of piece to cut a book into for `write_policies`. A piece's rows are one write, and the
// system takes large writes faster. Pieces are smaller when each policy has more rows.
pub fn policies_piece_bytes(periods: Periods) -> Size {
  max((1 << 19) / (periods.dates.size - 1), 1 << 10)
}

// Writes a row for each policy and period, in the book's order.
pub fn Report.write_policies<E: Copy>(self, book: CheckedBook, write: concurrent fn([u8]) fails E) {
  write("policy,from,to,{@form.headings(:cents)}\n")
  with Turn = turns.Counter() {
    book.reread(
      :ids,
      Desk {},
      (edit desk, piece, text, batch) => {
        var row: Size = 0
        while row < batch.size {
          row = @add_policies(edit desk, text, batch, row)
          if desk.page.size > max_page_bytes { write_in_turn(edit desk.page, piece, write) }
        }
      },
      (edit desk, piece) => {
        write_in_turn(edit desk.page, piece, write)
        turns.end()
      },
    )
  }
}

fn write_in_turn<E>(edit page: Page, piece: Size, write: fn([u8]) fails E) {
  turns.wait_for(piece)
  write(page.text())
  page.clear()
}

// Writes a row for each portfolio and period.
pub fn Report.write_portfolios<E>(
  self,
  portfolios: [Portfolio],
  write: fn([u8]) fails E,
  unit: Unit = :cents,
) {
  write("portfolio,from,to,{@form.headings(unit)}\n")
  count = portfolios.size

  // A few large portfolios get a job each, though they have few rows.
  job_size = min(rows_per_job.ceil_div(@period_cells.size), max(count / jobs_per_batch, 1))

  // With thousands of years of days, 64 portfolios' rows wouldn't fit in memory together.
  max_jobs = (max_rows_per_batch / (job_size * @period_cells.size)).clamp(1, jobs_per_batch)
  for first in 0..count by job_size * max_jobs {
    jobs = min((count - first).ceil_div(job_size), max_jobs)
    texts = parallel.filled_by(jobs, job => {
      start = first + job * job_size
      var out = List<u8>()
      for at in start..min(start + job_size, count) {
        @add_portfolio(edit out, portfolios[at], unit)
      }

      out
    })

    for text in texts { write(text) }
  }
}

// What a core keeps from one piece of a book to the next.
type Desk { page: Page = Page(), sheet: Sheet = Sheet() }

// Adds the lines of a batch's policies from `first` on, until the page is full. Returns the first
// policy that's left, or else the batch's size.
fn Report.add_policies(self, edit desk: Desk, text: [u8], batch: Batch, first: Size) -> Size {
  require first < batch.size
  claim first < result <= batch.size

  // Whether or not they come from a sheet, the lines have the sums of each policy's daily amounts.
  claim desk.page.text()
    == (old desk.page).text()
      + page.policy_lines(text, batch, @period_cells, @periods, @form, first, result)

  claim if @method is :day_by_day { Sheet.fill never called }

  has_sheet = @method is :running_total and desk.sheet.fill(batch, @periods, @form)
  var row = first
  loop {
    invariant first <= row < batch.size
    invariant if has_sheet { desk.sheet.is_of(batch, @periods, @form) }
    invariant desk.page.text()
      == (old desk.page).text()
        + page.policy_lines(text, batch, @period_cells, @periods, @form, first, row)

    if has_sheet {
      spec start = row
      row = desk.page.add_sheet(
        text,
        batch,
        desk.sheet,
        @period_cells,
        @form,
        row,
        proof_only(@periods),
      )
      proof page.policy_lines_join(text, batch, @period_cells, @periods, @form, first, start, row)
      if row == batch.size { return row }
    }

    figures = @figures([batch.policy(row)], [])
    desk.page.add_lines(batch.labels[row].of(text), @period_cells, figures)
    row += 1
    if row == batch.size or desk.page.size > max_page_bytes { return row }
  }
}

fn Report.add_portfolio(self, edit out: List<u8>, portfolio: Portfolio, unit: Unit) {
  // Each figure in cents is the sum of the daily amounts of the portfolio's policies.
  claim if unit is :cents {
    out
      == old out + page.lines_of(
        rows.cell_of(portfolio.name),
        @period_cells,
        model.statement(portfolio.members(), @periods, @form),
        @period_cells.size,
      )
  }

  // The figures in dollars are those same sums, rounded.
  claim if unit is :dollars {
    any shown: [model.Row] {
      rounding.are_rounded(shown, model.statement(portfolio.members(), @periods, @form))
        and out
          == old out
            + page.lines_of(rows.cell_of(portfolio.name), @period_cells, shown, @period_cells.size)
    }
  }

  var name = List<u8>()
  rows.add_cell(edit name, portfolio.name)
  var figures = @figures(portfolio.policies, portfolio.tallies)
  if unit is :dollars { dollars.round_rows(edit figures) }
  page.format_lines(edit out, name, @period_cells, figures)
}

fn Report.figures(self, policies: [Policy], tallies: [Tally]) -> Rows {
  claim result.exact() == model.statement(policies + statement.tallied(tallies), @periods, @form)
  claim every row in result.exact() { rounding.is_sound(row) }

  match @form {
    :earnings => :earnings(statement.figures_with_tallies(policies, tallies, @periods, @method))
    :roll_forward => :roll_forward(reserve.roll_forward(policies, tallies, @periods, @method))
  }
}
