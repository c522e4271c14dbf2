// Groups a book's policies into portfolios.
import ./batch { Label }
import ./book { Book }
import ./periods { Periods }
import ./policy { Policy }
import ./rows { whole_book }
import ./statement { Method }
import ./tally { Tally }

// Each of a portfolio's policies is either in its list or in one of its tallies.
pub data Portfolio { name: Text, policies: List<Policy> = [], tallies: List<Tally> = [] }

// A portfolio's list of policies, and the position of its tally if it has one.
type Account { policies: List<Policy> = [], tally: Size? = none }

// The policies that one core has read.
type Ledger { accounts: Map<List<u8>, Account> = Map(), tallies: List<Tally> = [] }

// A tally has a number for each day of the range, so a portfolio gets one only when its list would
// soon take as much memory.
const days_per_policy = 8

fn Ledger.add(edit self, name: [u8], policy: Policy, periods: Periods, method: Method) {
  edit account = @accounts.get_or_insert_by(name, () => Account {})
  if account.tally is some(at) and @tallies[at].add(policy) { return }
  account.policies.push(policy)

  // The walk needs the policies themselves.
  if method is :day_by_day or account.tally is not none { return }
  if account.policies.size * days_per_policy <= periods.days() { return }

  var tally = Tally(periods)
  account.policies = account.policies.filter(each => not tally.add(each))
  account.tally = @tallies.size
  @tallies.push(tally)
}

// Returns the book's portfolios in order of name. If they're combined, there's just one.
pub fn read_portfolios(
  take book: Book,
  periods: Periods,
  method: Method,
  are_combined: Bool,
) -> List<Portfolio> {
  has_names = book.columns.portfolio is not none and not are_combined
  label = if has_names { Label.portfolio } else { Label.blank }
  ledgers = book.fold(label, Ledger {}, (edit ledger, _, text, batch) => {
    for row in 0..batch.size {
      ledger.add(batch.labels[row].of(text), batch.policy(row), periods, method)
    }
  })

  var by_name = Map<Text, Portfolio>()
  if are_combined { by_name[whole_book] = Portfolio { name: whole_book } }
  for ledger in take ledgers {
    Ledger { accounts, tallies } = take ledger
    var unclaimed = List<Tally?>()
    for tally in take tallies { unclaimed.push(tally) }
    for bytes, account in take accounts {
      name = if has_names { bytes.utf8() else panic("a book is UTF-8") } else { whole_book }
      edit portfolio = by_name.get_or_insert_by(name, () => Portfolio { name })
      if account.tally is some(at) {
        portfolio.tallies.push(unclaimed[at].take() else panic("a tally has one account"))
      }

      portfolio.policies.append(take account.policies)
    }
  }

  var portfolios = List<Portfolio>()
  for _, portfolio in take by_name { portfolios.push(portfolio) }
  portfolios.sort_by(portfolio => portfolio.name[..])
  portfolios
}
