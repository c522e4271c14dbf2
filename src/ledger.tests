import sim
import time { Date }
import ./plain
import ./reserve
import ./source { Source }

const year =
  Periods(Date { year: 2026, month: 1, day: 1 }, Date { year: 2026, month: 12, day: 31 }, :month)

// Checks each portfolio's figures against those of its policies in a plain list.
fn expect_plain_figures(bytes: [u8], piece_bytes: Size, form: Form) -> List<Portfolio> {
  in_memory = Source.memory(bytes)
  begun = Book(in_memory, piece_bytes, plain.allowing_empty(bytes))
  portfolios = read_portfolios(begun, year, :running_total, false, form)
  expected = plain.read(bytes).group_by(row => copy row.portfolio)
  expect portfolios.map(each => copy each.name) == expected.keys().sorted()
  for each in portfolios {
    policies = (expected.get(each.name) else panic("the names match")).map(row => row.policy)
    expect statement.figures_with_tallies(each.policies, each.tallies, year, :running_total)
      == statement.figures(policies, year, :running_total)
    if form is :earnings { continue }
    expect reserve.roll_forward(each.policies, each.tallies, year, :running_total)
      == reserve.roll_forward(policies, [], year, :running_total)
  }

  portfolios
}

const header = "policy,portfolio,premium_cents,effective,expiry\n"

test "among many portfolios, a large one is tallied and a small one is listed" {
  var text = copy header
  for at in 0..1000 { text.add("p,small {at},5,2026-02-28,2026-03-01\n") }
  text.add("p,large,1000,2025-12-01,2026-06-01\n".repeat(300))
  text.add("p,large and with a long name,1000,2025-12-01,2026-06-01\n".repeat(300))
  [large, long, .., small] =
    expect_plain_figures(text, 1 << 20, each(Form.all)) else panic("there are many")
  expect not large.tallies.is_empty() and not long.tallies.is_empty()
  expect small.tallies.is_empty() and small.policies.size == 1
}

test "premiums that are too large for a tally stay in the list" {
  rows = "p,a,{Int.max_value()},2026-02-01,2026-02-02\np,a,{1 << 58},2026-01-01,2026-04-01\n"
  _ = expect_plain_figures(header + rows.repeat(100), each(700, 1 << 20), each(Form.all))
}

test "small premiums stay in the list once a tally is full" {
  full = "p,a,{1 << 62},2026-02-01,2026-02-03\n"
  small = "p,a,7,2026-01-01,2026-04-01\n".repeat(300)
  [portfolio] =
    expect_plain_figures(header + full + small, 1 << 20, each(Form.all)) else panic("there's one")
  expect portfolio.policies.size == 300
}

test "cores that work at the same time each give their part of a portfolio" {
  rows = List.filled_by(6, at => "p,{at % 2},{1000 << at},2026-01-01,2026-04-01\n")
  form = each(Form.all)
  simulate(() => { _ = expect_plain_figures(header + rows.join(""), 32, form) })
}

test "the walk gets every policy" {
  in_memory = Source.memory((header + "p,a,1,2026-01-01,2026-01-02\n".repeat(500)).bytes)
  [portfolio] = read_portfolios(Book(in_memory), year, :day_by_day, false) else panic("there's one")
  expect portfolio.policies.size == 500 and portfolio.tallies.is_empty()
}

test "a combined book has one portfolio, even with no policies" {
  in_memory = Source.memory(header.bytes)
  empty = Book(in_memory, expected: plain.allowing_empty(header))
  expect read_portfolios(empty, year, :running_total, true).map(each => copy each.name) == ["all"]
}

test "generated books give the figures of their plain lists" (size: u8) {
  _ = expect_plain_figures(
    plain.any_book(2 * Int(size)),
    sim.one_of([1 << 20, 5000]),
    sim.one_of(Form.all),
  )
}
