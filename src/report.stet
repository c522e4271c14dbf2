// Writes statements as CSV.
import ./book { Entry, Portfolio }
import ./periods { Periods }
import ./policy { Policy }
import ./statement { Method }

const figure_columns = "from,to,written_cents,earned_cents,earned_to_date_cents,unearned_cents"

pub type Report { periods: Periods, method: Method, span_cells: List<Text> }

pub fn Report.new(take periods: Periods, method: Method) -> Report {
  span_cells = periods.spans().map(((first, last)) => "{first},{last}")
  Report { periods, method, span_cells }
}

// Writes a row for each policy and period, in the book's order.
pub fn Report.write_policies<E>(self, entries: [Entry], write: fn([u8]) fails E) {
  write("policy,{figure_columns}\n")
  for entry in entries { write(@rows(entry.id, [entry.policy])) }
}

// Writes a row for each portfolio and period.
pub fn Report.write_portfolios<E>(self, portfolios: [Portfolio], write: fn([u8]) fails E) {
  write("portfolio,{figure_columns}\n")
  for portfolio in portfolios { write(@rows(portfolio.name, portfolio.policies)) }
}

fn Report.rows(self, name: Str, policies: [Policy]) -> Text {
  var text = ""
  for at, row in statement.figures(policies, @periods, @method) {
    add_cell(edit text, name)
    text.add(",{@span_cells[at]},")
    text.add("{row.written},{row.earned},{row.earned_to_date},{row.unearned}\n")
  }

  text
}

const needs_quotes = ascii_set(",\"\r\n")

fn add_cell(edit out: Text, cell: Str) {
  if cell.find_in(needs_quotes) is none { return out.add(cell) }
  out.add("\"{cell.replace("\"", "\"\"")}\"")
}
