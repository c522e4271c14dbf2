// Groups a book's policies into portfolios.
import hint
import ./batch { Batch, Wanted, Span, capacity }
import ./book { Book }
import ./names { Names }
import ./periods { Periods }
import ./policy { Policy }
import ./rows { whole_book }
import ./statement { Method }
import ./tally { Postings, Tally }

// Each of a portfolio's policies is either in its list or in one of its tallies.
pub data Portfolio { name: Text, policies: List<Policy> = [], tallies: List<Tally> = [] }

// A portfolio's list of policies, and its tally if it has one that isn't in `Ledger.numbered`.
type Account { policies: List<Policy> = [], tally: Tally? = none, number: u16? = none }

// The policies that one core has read. `numbered[n - 1]` is the tally of the name that has the
// number n in `names`.
type Ledger {
  accounts: Map<List<u8>, Account> = Map(),
  names: Names = Names(),
  numbered: List<Tally> = [],
  numbers: [u16; capacity] = [0; capacity],
  postings: Postings = Postings(),
}

// A tally has a number for each day of the range, so a portfolio gets one only when its list would
// soon take as much memory.
const days_per_policy = 8

fn Ledger.add_batch(edit self, text: [u8], batch: Batch, periods: Periods, method: Method) {
  is_prepared = method is :running_total and @postings.prepare(batch, periods)
  @names.find_all(text, batch, edit @numbers)
  var row: Size = 0
  while row < batch.size {
    if is_prepared {
      row = post_known(edit @numbered, @numbers[..batch.size], @postings, row)
    }

    if row == batch.size { return }
    @add(text, batch.labels[row], batch.policy(row), periods, method)
    row += 1
  }
}

// Posts the rows from `first` on, and returns the first that it can't.
fn post_known(edit tallies: [Tally], numbers: [u16], postings: Postings, first: Size) -> Size {
  require numbers.size <= capacity

  hint.no_inline()

  for row in first..numbers.size {
    edit tally = tallies.get(Int(numbers[row]) - 1) else return row
    if not tally.post(postings, row) { return row }
  }

  numbers.size
}

fn Ledger.add(edit self, text: [u8], name: Span, policy: Policy, periods: Periods, method: Method) {
  edit account = @accounts.get_or_insert_by(name.of(text), () => Account {})
  if account.number is some(number) and @numbered[number - 1].add(policy) { return }
  if edit account.tally is some(tally) and tally.add(policy) { return }
  account.policies.push(policy)

  // The walk needs the policies themselves.
  if method is :day_by_day or account.tally is not none or account.number is not none { return }
  if account.policies.size * days_per_policy <= periods.days() { return }

  var tally = Tally(periods)
  account.policies = account.policies.filter(each => not tally.add(each))
  account.number = @names.add(text, name)
  if account.number is none { account.tally = tally } else { @numbered.push(tally) }
}

// Returns the book's portfolios in order of name. If they're combined, there's just one.
pub fn read_portfolios(
  take book: Book,
  periods: Periods,
  method: Method,
  are_combined: Bool,
) -> List<Portfolio> {
  has_names = book.columns.portfolio is not none and not are_combined
  wanted = if has_names { Wanted.portfolios } else { Wanted.policies }
  ledgers = book.fold(wanted, Ledger {}, (edit ledger, _, text, batch) => {
    ledger.add_batch(text, batch, periods, method)
  })

  var by_name = Map<Text, Portfolio>()
  if are_combined { by_name[whole_book] = Portfolio { name: whole_book } }
  for ledger in take ledgers {
    Ledger { accounts, numbered, .. } = take ledger
    var unclaimed = List<Tally?>()
    for tally in take numbered { unclaimed.push(tally) }
    for bytes, account in take accounts {
      name = if has_names { bytes.utf8() else panic("a book is UTF-8") } else { whole_book }
      edit portfolio = by_name.get_or_insert_by(name, () => Portfolio { name })
      if take account.tally is some(tally) { portfolio.tallies.push(tally) }
      if account.number is some(number) {
        portfolio.tallies.push(unclaimed[number - 1].take() else panic("a tally has one account"))
      }

      portfolio.policies.append(take account.policies)
    }
  }

  var portfolios = List<Portfolio>()
  for _, portfolio in take by_name { portfolios.push(portfolio) }
  portfolios.sort_by(portfolio => portfolio.name[..])
  portfolios
}
