// Writes statements as CSV.
import parallel
import ./book { Book }
import ./ledger { Portfolio }
import ./periods { Periods }
import ./rows
import ./source { Source }
import ./statement { Figures, Method }
import ./turns { Turn }

const figure_columns = "from,to,written_cents,earned_cents,earned_to_date_cents,unearned_cents"

// The rows are formatted on all cores, in jobs of about this size, and written a batch at a time.
const rows_per_job = 1024
const jobs_per_batch = 64
const max_rows_per_batch = 1 << 20

pub type Report { periods: Periods, method: Method, span_cells: List<Text> }

pub fn Report.new(take periods: Periods, method: Method) -> Report {
  span_cells = periods.spans().map(((first, last)) => "{first},{last}")
  Report { periods, method, span_cells }
}

// A core holds its piece's rows until it's that piece's turn, unless they pass this size.
const max_page_bytes = 1 << 22

// A book's pieces are smaller when each policy has more rows, but no smaller than this.
const min_piece_bytes = 1 << 10

// Writes a row for each policy and period, in the book's order. The book is read twice, so that
// nothing is written if it has a bad row.
pub fn Report.write_policies<E: Copy>(
  self,
  source: Source,
  write: concurrent fn([u8]) fails E,
  piece_bytes: Size = book.default_piece_bytes,
) {
  var policies =
    Book(source, max(piece_bytes / @span_cells.size, min(piece_bytes, min_piece_bytes)))
  policies.check()
  write("policy,{figure_columns}\n")
  with Turn = turns.Counter() {
    policies.reread(
      :id,
      List<u8>(),
      (edit page, piece, text, batch) => {
        for row in 0..batch.size {
          figures = statement.figures([batch.policy(row)], @periods, @method)
          @add_rows(edit page, batch.labels[row].of(text), figures)
          if page.size > max_page_bytes { write_in_turn(edit page, piece, write) }
        }
      },
      (edit page, piece) => {
        write_in_turn(edit page, piece, write)
        turns.end()
      },
    )
  }
}

fn write_in_turn<E>(edit page: List<u8>, piece: Size, write: fn([u8]) fails E) {
  turns.wait_for(piece)
  write(page)
  page.clear()
}

// Writes a row for each portfolio and period.
pub fn Report.write_portfolios<E>(self, portfolios: [Portfolio], write: fn([u8]) fails E) {
  write("portfolio,{figure_columns}\n")
  @write_each(portfolios.size, write, (edit out, at) => {
    Portfolio { name, policies, tallies } = portfolios[at]
    var cell = List<u8>()
    rows.add_cell(edit cell, name)
    @add_rows(edit out, cell, statement.figures_with_tallies(policies, tallies, @periods, @method))
  })
}

// Writes the rows that `add_item` makes for each of `count` policies or portfolios, in order.
fn Report.write_each<E>(
  self,
  count: Size,
  write: fn([u8]) fails E,
  add_item: pure fn(edit List<u8>, Size),
) {
  // A few large portfolios get a job each, though they have few rows.
  job_size = min(rows_per_job.ceil_div(@span_cells.size), max(count / jobs_per_batch, 1))

  // With thousands of years of days, 64 items' rows wouldn't fit in memory together.
  max_jobs = (max_rows_per_batch / (job_size * @span_cells.size)).clamp(1, jobs_per_batch)
  for first in 0..count by job_size * max_jobs {
    jobs = min((count - first).ceil_div(job_size), max_jobs)
    texts = parallel.filled_by(jobs, job => {
      start = first + job * job_size
      var out = List<u8>()
      for at in start..min(start + job_size, count) { add_item(edit out, at) }
      out
    })

    for text in texts { write(text) }
  }
}

fn Report.add_rows(self, edit out: List<u8>, cell: [u8], figures: [Figures]) {
  for at, row in figures {
    out.extend(cell)
    out.push(',')
    out.extend(@span_cells[at])
    for amount in [row.written, row.earned, row.earned_to_date, row.unearned] {
      out.push(',')
      add_amount(edit out, amount)
    }

    out.push('\n')
  }
}

// Nearly every amount fits in an Int, which is several times as quick to print.
fn add_amount(edit out: List<u8>, amount: i128) {
  if Int.of(amount) is some(cents) { out.extend_number(cents, 10) } else { out.extend("{amount}") }
}
