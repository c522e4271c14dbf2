// Control totals, which show whether a book is all that the system that exported it meant it to be.
import big { Nat }
import ./batch { Batch }
import ./model
import ./problem { InvalidBook }

// What the user says a book adds up to. A total that's none isn't checked.
pub data Expected { rows: Nat? = none, cents: Nat? = none }

pub fn Expected.is_given(self) -> Bool { @rows is not none or @cents is not none }

// What some rows do add up to. Adding up premiums takes time, so `cents` is none unless it's
// needed.
pub type Totals { pub readonly rows: Size = 0, pub readonly cents: i128? }
  claim if @cents is some(cents) { 0 <= cents <= @rows * Int.max_value() }

// The totals of no rows, ready to add up what's to be checked.
pub fn Totals.new(expected: Expected) -> Totals {
  Totals { cents: if expected.cents is none { none } else { 0 } }
}

pub fn Totals.add_batch(edit self, batch: Batch) {
  claim @rows == old @rows + batch.size
  claim if old @cents is some(before) {
    @cents is some(after) and after == before + model.total_premium(batch.policies())
  } else {
    @cents is none
  }

  if edit @cents is some(cents) {
    cents += batch.premiums[..batch.size].sum(premium => i128(premium))
  }

  @rows += batch.size
}

pub fn Totals.add(edit self, other: Totals) {
  claim @rows == old @rows + other.rows
  claim if old @cents is some(own) and other.cents is some(more) {
    @cents is some(both) and both == own + more
  } else {
    @cents is none
  }

  @rows += other.rows
  @cents = if @cents is some(own) and other.cents is some(more) { own + more } else { none }
}

// It has a message for each total that differs.
pub data WrongTotals { messages: List<Text> }

pub fn Expected.check(self, found: Totals) {
  require @cents is none or found.cents is not none
  claim succeeds
    == ((if @rows is some(count) { count.value() == found.rows } else { found.rows > 0 })
      and (if @cents is some(cents) { found.cents is some(sum) and cents.value() == sum }))

  // However a book came to have no rows, it passes only if the user said that it has none.
  claim if succeeds and found.rows == 0 { @rows is some(count) and count.value() == 0 }

  if found.rows == 0 and @rows is none { fail InvalidBook { line: 1, problem: :no_rows } }

  var messages = List<Text>()
  if difference("rows", @rows, found.rows) is some(message) { messages.push(message) }
  if found.cents is some(sum) and difference("premium_cents", @cents, sum) is some(message) {
    messages.push(message)
  }

  if not messages.is_empty() { fail WrongTotals { messages } }
}

fn difference(name: Str, expected: Nat?, found: i128) -> Text? {
  total = try expected
  if total.to_integer().to_i128() == found { return none }
  "{name}: expected {total}, found {found}"
}
