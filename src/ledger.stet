// Groups a book's policies into portfolios.
import ./batch { Batch, Wanted, Span, capacity }
import ./book { Book }
import ./names { Names }
import ./periods { Periods }
import ./policy { Policy }
import ./rows { whole_book }
import ./statement { Method }
import ./tally { Postings, Tally }

// Each of a portfolio's policies is either in its list or in one of its tallies.
pub data Portfolio { name: Text, policies: List<Policy> = [], tallies: List<Tally> = [] }

// A portfolio's list of policies, and the position of its tally if it has one.
type Account { policies: List<Policy> = [], tally: Size? = none }

// The policies that one core has read. `tallies[n - 1]` is for the name that has the number n.
type Ledger {
  accounts: Map<List<u8>, Account> = Map(),
  names: Names = Names(),
  tallies: List<Tally> = [],
  numbers: [u16; capacity] = [0; capacity],
  postings: Postings,
}
  claim every tally in @tallies { tally.range == @postings.range }

// A tally has a number for each day of the range. Once a core's tallies have `free_days` of those,
// a portfolio gets one only when its list would soon take as much memory.
const free_days = 1 << 18
const days_per_policy = 8

fn Ledger.add_batch(edit self, text: [u8], batch: Batch, periods: Periods, method: Method) {
  is_prepared = method is :running_total and @postings.prepare(batch)
  @names.find_all(text, batch, edit @numbers)
  var row: Size = 0
  while row < batch.size {
    if is_prepared {
      row = post_known(edit @tallies, @numbers[..batch.size], @postings, row)
    }

    if row == batch.size { return }
    @add(text, batch.labels[row], batch.policy(row), periods, method)
    row += 1
  }
}

// Posts the rows from `first` on, and returns the first that it can't.
fn post_known(edit tallies: [Tally], numbers: [u16], postings: Postings, first: Size) -> Size {
  require numbers.size <= capacity
  proved require numbers.size == postings.policies.size
  proved require every tally in tallies { tally.range == postings.range }
  claim every tally in tallies { tally.range == postings.range }

  for row in first..numbers.size {
    edit tally = tallies.get(Int(numbers[row]) - 1) else return row
    if not tally.post(postings, row) { return row }
  }

  numbers.size
}

fn Ledger.add(edit self, text: [u8], name: Span, policy: Policy, periods: Periods, method: Method) {
  edit account = @accounts.get_or_insert_by(name.of(text), () => Account {})
  if account.tally is some(at) and @tallies[at].add(policy) { return }
  account.policies.push(policy)

  // The walk needs the policies themselves.
  if method is :day_by_day or account.tally is not none { return }
  is_small = account.policies.size * days_per_policy <= periods.range().days()
  if is_small and (@tallies.size + 1) * periods.range().days() > free_days { return }

  var tally = Tally(@postings.range)
  account.policies = account.policies.filter(each => not tally.add(each))
  account.tally = @tallies.size
  @tallies.push(tally)
  @names.add(text, name)
}

// Returns the book's portfolios in order of name. If they're combined, there's just one.
pub fn read_portfolios(
  take book: Book,
  periods: Periods,
  method: Method,
  are_combined: Bool,
) -> List<Portfolio> {
  has_names = book.columns.portfolio is not none and not are_combined
  wanted = if has_names { Wanted.portfolios } else { Wanted.policies }
  ledgers = book.fold(
    wanted,
    Ledger { postings: Postings(periods.range()) },
    (edit ledger, _, text, batch) => { ledger.add_batch(text, batch, periods, method) },
  )

  // Each core has its own part of a portfolio, and sorting brings the parts together.
  var parts = List<Portfolio>()
  if are_combined { parts.push(Portfolio { name: whole_book }) }
  for ledger in take ledgers { ledger.move_to(edit parts, has_names) }
  parts.sort_by(part => part.name[..])

  var portfolios = List<Portfolio>()
  for part in take parts {
    if edit portfolios.last() is some(last) and last.name == part.name {
      last.policies.append(take part.policies)
      last.tallies.append(take part.tallies)
    } else {
      portfolios.push(part)
    }
  }

  portfolios
}

fn Ledger.move_to(take self, edit parts: List<Portfolio>, has_names: Bool) {
  Ledger { accounts, tallies, .. } = take self
  var unclaimed = List<Tally?>()
  for tally in take tallies { unclaimed.push(tally) }
  for bytes, account in take accounts {
    name: Text = if has_names {
      bytes.into_text() else panic("a book is UTF-8")
    } else {
      whole_book
    }

    var part = Portfolio { name, policies: take account.policies }
    if account.tally is some(at) {
      part.tallies.push(unclaimed[at].take() else panic("a tally has one account"))
    }

    parts.push(part)
  }
}
