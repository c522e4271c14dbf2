// Groups a book's policies into portfolios.
import ./batch { Batch, Wanted, Span, capacity }
import ./book { Book }
import ./form { Form }
import ./names { Names }
import ./periods { Periods }
import ./policy { Policy }
import ./portfolio { Entry, Portfolio, are_in_order, join_parts, times_in }
import ./statement { Method }
import ./tally { Postings, Tally }

// The name of the one portfolio, if they're combined or the book has no column for them.
const whole_book = "all"

spec fn entries_of(text: [u8], batch: Batch) -> [Entry] {
  claim result.size == batch.size
  claim every row, entry in result {
    entry == Entry { name: batch.labels[row].bytes(text), policy: batch.policy(row) }
  }

  range_list(0, batch.size)
    .map(row => Entry { name: batch.labels[row].bytes(text), policy: batch.policy(row) })
}

// A portfolio's list of policies, and the position of its tally if it has one.
type Account { policies: List<Policy> = [], tally: Size? = none }

// The policies that one core has read. `tallies[n - 1]` is for the name that has the number n.
type Ledger {
  entries: ProofOnly<List<Entry>> = proof_only([]),
  accounts: Map<List<u8>, Account> = Map(),
  names: Names = Names(),
  tallies: List<Tally> = [],
  numbers: [u16; capacity] = [0; capacity],
  periods: Frozen<Periods>,
  form: Form,
  postings: Postings,
}
  claim @postings.range == @periods.range()
  claim every tally in @tallies { tally.range == @postings.range }
  // Each tally belongs to one account.
  claim @names.added.size == @tallies.size
  claim every at, name in @names.added {
    @accounts.get(name) is some(account) and account.tally == at
  }
  claim every name, account in @accounts {
    if account.tally is some(at) { at < @names.added.size and @names.added[at] == name }
  }
  // Each row that has been read is in its own portfolio's list or tally, just once.
  claim every entry: Entry {
    times_held(@accounts, @tallies, entry) == @entries.count_of(entry)
  }

spec fn times_held(accounts: Map<List<u8>, Account>, tallies: [Tally], entry: Entry) -> Int {
  account = accounts.get(entry.name) else return 0
  account.policies.count_of(entry.policy)
    + if account.tally is some(at) and at < tallies.size {
      tallies[at].policies.count_of(entry.policy)
    } else {
      0
    }
}

// A tally has a number for each day of the range. Once a core's tallies have `free_days` of those,
// a portfolio gets one only when its list would soon take as much memory.
const free_days = 1 << 18
const days_per_policy = 8

fn Ledger.add_batch(edit self, text: [u8], batch: Batch, method: Method) {
  spec entries = entries_of(text, batch)
  claim @entries == old @entries + entries

  is_prepared = method is :running_total and @postings.prepare(batch)
  @names.find_all(text, batch, edit @numbers)
  var row: Size = 0
  while row < batch.size {
    invariant row <= batch.size and @entries == old @entries + entries[..row]
    invariant if is_prepared { @is_ready_for(entries) }

    if is_prepared { row = @post_known(row, batch.size, proof_only(entries)) }
    if row == batch.size { return }
    @add(text, batch.labels[row], batch.policy(row), method)
    row += 1
  }
}

// The numbers and the postings are those of these rows.
spec fn Ledger.is_ready_for(self, entries: [Entry]) -> Bool {
  entries.size == @postings.policies.size <= capacity
    and (every row, entry in entries {
      @names.is_number(@numbers[row], entry.name) and @postings.policies[row] == entry.policy
    })
}

// Posts the rows from `first` on, and returns the first that it can't.
fn Ledger.post_known(edit self, first: Size, size: Size, entries: ProofOnly<List<Entry>>) -> Size {
  require size <= capacity
  proved require first <= size == entries.size, @is_ready_for(entries)
  claim never panics
  claim first <= result <= size and @entries == old @entries + entries[first..result]
  claim @is_ready_for(entries)

  edit tallies = @tallies[..]
  for row in first..size {
    invariant every each in tallies { each.range == @postings.range }
    invariant every entry: Entry {
      times_held(@accounts, tallies, entry) == @entries.count_of(entry)
    }

    edit tally = tallies.get(Int(@numbers[row]) - 1) else return row
    if not tally.post(@postings, row) { return row }
    @entries = proof_only(@entries + [entries[row]])
  }

  size
}

fn Ledger.add(edit self, text: [u8], name: Span, policy: Policy, method: Method) {
  claim @entries == old @entries + [Entry { name: name.bytes(text), policy }]
  claim (old @names.added).is_prefix_of(@names.added)

  @entries = proof_only(@entries + [Entry { name: name.bytes(text), policy }])
  edit account = @accounts.get_or_insert_by(name.of(text), () => Account {})
  if account.tally is some(at) and @tallies[at].add(policy) { return }
  account.policies.push(policy)

  // The walk needs the policies themselves.
  if method is :day_by_day or account.tally is not none { return }
  days = @postings.range.days()
  is_small = account.policies.size * days_per_policy <= days
  if is_small and (@tallies.size + 1) * days > free_days { return }

  account.tally = @tallies.size
  @tallies.push(move_to_tally(edit account.policies, @periods, @form))
  @names.add(text, name)
}

// Leaves in the list only what the new tally has no room for.
fn move_to_tally(edit policies: List<Policy>, periods: Frozen<Periods>, form: Form) -> Tally {
  claim result.range == periods.range()
  claim every policy: Policy {
    policies.count_of(policy) + result.policies.count_of(policy) == (old policies).count_of(policy)
  }

  var tally = Tally(periods, form), left = List<Policy>()
  for policy in policies {
    if not tally.add(policy) { left.push(policy) }
  }

  policies = left
  tally
}

// Returns the book's portfolios in order of name. If they're combined, there's just one.
pub fn read_portfolios(
  book: Book,
  periods: Periods,
  method: Method,
  are_combined: Bool,
  form: Form = :earnings,
) -> List<Portfolio> {
  claim if succeeds { Book.fold returned _ }

  has_names = book.columns.portfolio is not none and not are_combined
  wanted = if has_names { Wanted.portfolios } else { Wanted.policies }
  ledgers = book.fold(
    wanted,
    Ledger { periods: Frozen.of(periods), form, postings: Postings(periods.range()) },
    (edit ledger, _, text, batch) => { ledger.add_batch(text, batch, method) },
  )

  var portfolios = merge(ledgers)
  if has_names { return portfolios }

  // Every label was blank, so there's no more than one portfolio.
  if are_combined and portfolios.is_empty() { portfolios.push(Portfolio { name: "" }) }
  for edit portfolio in portfolios { portfolio.name = whole_book }
  portfolios
}

// How many times the ledgers have read this row.
spec fn times_read(ledgers: [Ledger], entry: Entry) -> Int {
  ledgers.sum(ledger => ledger.entries.count_of(entry))
}

// Each core has its own part of a portfolio, and sorting brings the parts together.
fn merge(take ledgers: List<Ledger>) -> List<Portfolio> {
  // The portfolios are in order of name, and no name comes twice.
  claim are_in_order(result)

  // Every row that any core has read is in the portfolio of its name just once, and nothing else
  // is.
  claim every entry: Entry { times_in(result, entry) == times_read(ledgers, entry) }

  spec all = ledgers
  var parts = List<Portfolio>()
  for done, ledger in take ledgers {
    invariant every entry: Entry { times_in(parts, entry) == times_read(all[..done], entry) }

    ledger.move_to(edit parts)
  }

  parts.sort_by(part => part.name[..])

  join_parts(parts)
}

fn Ledger.move_to(take self, edit parts: List<Portfolio>) {
  claim every entry: Entry {
    times_in(parts, entry) == times_in(old parts, entry) + @entries.count_of(entry)
  }

  spec ledger = self
  Ledger { accounts, tallies, .. } = take self
  var unclaimed = List<Tally?>()
  for done, tally in take tallies {
    invariant unclaimed.size == done
    invariant every at in 0..done { identical(unclaimed[at], some(ledger.tallies[at])) }

    unclaimed.push(tally)
  }

  spec list = ledger.accounts.entry_list()
  spec var moved = 0
  for bytes, account in take accounts {
    invariant 0 <= moved <= list.size
    invariant unclaimed.size == ledger.tallies.size
    invariant every at, tally in unclaimed {
      tally is none or identical(tally, some(ledger.tallies[at]))
    }

    invariant every entry: Entry {
      times_in(parts, entry)
        == times_in(old parts, entry)
          + if (any i in 0..moved { list[i].key == entry.name }) {
            ledger.entries.count_of(entry)
          } else {
            0
          }
    }

    spec key = bytes
    prove moved < list.size and list[moved].key == key
    spec moved += 1
    name = bytes.into_text() else panic("a book is UTF-8")
    var part = Portfolio { name, policies: take account.policies }
    if account.tally is some(at) {
      part.tallies.push(unclaimed[at].take() else panic("a tally has one account"))
    }

    prove every entry: Entry {
      part.times(entry)
        == if entry.name == key { times_held(ledger.accounts, ledger.tallies, entry) } else { 0 }
    }

    parts.push(part)
  }
}
