// A portfolio's policies, and how its parts from several cores are joined.
import ./model
import ./periods { Periods }
import ./policy { Policy }
import ./statement
import ./tally { Tally }

// Each of a portfolio's policies is either in its list or in one of its tallies.
pub data Portfolio { name: Text, policies: List<Policy> = [], tallies: List<Tally> = [] }

pub spec fn Portfolio.members(self) -> [Policy] { @policies + statement.tallied(@tallies) }

// A row of a book: its portfolio's name, and its policy.
pub spec data Entry { name: List<u8>, policy: Policy }

// How many times this row's policy is in the portfolios that have its name.
pub spec fn times_in(portfolios: [Portfolio], entry: Entry) -> Int {
  portfolios.sum(portfolio => portfolio.times(entry))
}

pub spec fn Portfolio.times(self, entry: Entry) -> Int {
  if @name.bytes == entry.name { @members().count_of(entry.policy) } else { 0 }
}

pub spec fn are_in_order(portfolios: [Portfolio]) -> Bool {
  every j in 0..portfolios.size {
    every i in 0..j { portfolios[i].name < portfolios[j].name }
  }
}

pub fn join_parts(take parts: List<Portfolio>) -> List<Portfolio> {
  proved require every j in 0..parts.size {
    every i in 0..j { parts[i].name <= parts[j].name }
  }

  claim are_in_order(result)
  claim every entry: Entry { times_in(result, entry) == times_in(parts, entry) }

  spec all = parts
  var portfolios = List<Portfolio>()
  for done, part in take parts {
    invariant if done == 0 {
      portfolios.size == 0
    } else {
      portfolios.size > 0 and portfolios[portfolios.size - 1].name == all[done - 1].name
    }

    invariant every entry: Entry { times_in(portfolios, entry) == times_in(all[..done], entry) }

    if edit portfolios.last() is some(last) and last.name == part.name {
      last.absorb(part)
    } else {
      portfolios.push(part)
    }
  }

  portfolios
}

fn Portfolio.absorb(edit self, take part: Portfolio) {
  proved require @name == part.name
  claim @name == old @name
  claim every entry: Entry { @times(entry) == (old self).times(entry) + part.times(entry) }

  @policies.append(take part.policies)
  @tallies.append(take part.tallies)
}

// If the portfolios hold each of a book's rows just once, as `ledger.merge` claims, then the
// figures of a portfolio's members are those of the book's rows that have its name.
pub proof fn figures_are_the_books(
  portfolios: [Portfolio],
  at: Size,
  book: [Entry],
  rows: [statement.Figures],
  periods: Periods,
) {
  require at < portfolios.size, are_in_order(portfolios)
  require every entry: Entry { times_in(portfolios, entry) == book.count_of(entry) }
  require statement.are_figures(rows, portfolios[at].members(), periods)
  claim statement.are_figures(rows, policies_named(book, portfolios[at].name.bytes), periods)

  name = portfolios[at].name.bytes
  members = portfolios[at].members()
  named = policies_named(book, name)
  members_are_the_books(portfolios, at, book)
  prove every date in periods.dates {
    model.total_earned(members, date) == model.total_earned(named, date)
      and model.total_returned(members, date) == model.total_returned(named, date)
  }
}

// The same goes for its roll-forward.
pub proof fn roll_forward_is_the_books(
  portfolios: [Portfolio],
  at: Size,
  book: [Entry],
  opening: Int,
  closing: Int,
) {
  require at < portfolios.size, are_in_order(portfolios), opening <= closing
  require every entry: Entry { times_in(portfolios, entry) == book.count_of(entry) }

  spec members = portfolios[at].members()
  spec named = policies_named(book, portfolios[at].name.bytes)
  claim model.roll_forward(members, opening, closing) == model.roll_forward(named, opening, closing)

  members_are_the_books(portfolios, at, book)
  model.roll_forward_from_totals(members, opening, closing)
  model.roll_forward_from_totals(named, opening, closing)
  same_totals(members, named, opening)
  same_totals(members, named, closing)
}

proof fn members_are_the_books(portfolios: [Portfolio], at: Size, book: [Entry]) {
  require at < portfolios.size, are_in_order(portfolios)
  require every entry: Entry { times_in(portfolios, entry) == book.count_of(entry) }

  spec name = portfolios[at].name.bytes
  spec members = portfolios[at].members()
  spec named = policies_named(book, name)
  claim is_permutation(members, named)

  prove every policy in members + named { members.count_of(policy) == named.count_of(policy) } by {
    only_one_has_the_name(portfolios, at, Entry { name, policy })
    count_of_named(book, Entry { name, policy })
  }
}

proof fn same_totals(policies: [Policy], shuffled: [Policy], day: Int) {
  require is_permutation(policies, shuffled)
  claim model.total_premium(policies) == model.total_premium(shuffled)
  claim model.total_earned(policies, day) == model.total_earned(shuffled, day)
  claim model.total_returned(policies, day) == model.total_returned(shuffled, day)
  claim model.total_started(policies, day) == model.total_started(shuffled, day)
  claim model.total_reserve(policies, day) == model.total_reserve(shuffled, day)
}

spec fn policies_named(book: [Entry], name: [u8]) -> [Policy] {
  book.filter(entry => entry.name == name).map(entry => entry.policy)
}

proof fn count_of_named(book: [Entry], entry: Entry) {
  claim policies_named(book, entry.name).count_of(entry.policy) == book.count_of(entry)
}

proof fn only_one_has_the_name(portfolios: [Portfolio], at: Size, entry: Entry) {
  require at < portfolios.size, are_in_order(portfolios), portfolios[at].name.bytes == entry.name
  claim times_in(portfolios, entry) == portfolios[at].times(entry)
}
