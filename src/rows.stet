// What the cells of a book's header and rows mean.
import time { Date }
import ./batch { Batch, Wanted, Span, capacity, padding }
import ./policy { Cents, Day, Policy }
import ./problem { InvalidBook, Problem }
import ./splitter { Splitter, max_columns }

// Where each field is in a row.
pub data Columns {
  count: Size,
  id: Size,
  portfolio: Size?,
  premium: Size,
  effective: Size,
  expiry: Size,
  cancelled: Size? = none,
}
  where max(max(id, premium), max(effective, expiry)) < count
    and max(portfolio else 0, cancelled else 0) < count

pub fn Columns.new(headings: [Str]) -> Columns {
  // No field could be taken from either of two columns. Other names matter only for `cancel`.
  claim succeeds
    == (headings.size <= 16_384
      and ["policy", "premium_cents", "effective", "expiry"].all(name => has_column(headings, name))
      and ["policy", "portfolio", "premium_cents", "effective", "expiry", "cancelled"].all(
        name => not is_repeated(headings, name)
      )
      and (has_column(headings, "cancelled") or not has_cancel(headings)))

  // Cancellations aren't passed over because their heading is a little off.
  claim if succeeds and has_cancel(headings) { result.cancelled is not none }

  claim if succeeds {
    result.count == headings.size
      and is_named(headings[result.id], "policy")
      and is_named(headings[result.premium], "premium_cents")
      and is_named(headings[result.effective], "effective")
      and is_named(headings[result.expiry], "expiry")
      and (if result.portfolio is some(at) {
        is_named(headings[at], "portfolio")
      } else {
        not has_column(headings, "portfolio")
      })
      and (if result.cancelled is some(at) {
        is_named(headings[at], "cancelled")
      } else {
        not has_column(headings, "cancelled")
      })
  }

  if headings.size > max_columns { fail Problem.too_many_columns }
  Columns {
    count: headings.size,
    id: required_column(headings, "policy"),
    portfolio: find_column(headings, "portfolio"),
    premium: required_column(headings, "premium_cents"),
    effective: required_column(headings, "effective"),
    expiry: required_column(headings, "expiry"),
    cancelled: cancellation_column(headings),
  }
}

fn is_named(heading: Str, name: Str) -> Bool {
  word = heading.trim_chars(" ").bytes
  word.equals_no_case_ascii(name) or (name == "cancelled" and word.equals_no_case_ascii("canceled"))
}

spec fn has_column(headings: [Str], name: Str) -> Bool {
  headings.any(heading => is_named(heading, name))
}

spec fn has_cancel(headings: [Str]) -> Bool {
  headings.any(heading => heading.bytes.lower_ascii().contains("cancel"))
}

spec fn is_repeated(headings: [Str], name: Str) -> Bool {
  any j in 0..headings.size {
    any i in 0..j { is_named(headings[i], name) and is_named(headings[j], name) }
  }
}

fn required_column(headings: [Str], name: Str) -> Size {
  find_column(headings, name) else fail Problem.missing_column(name)
}

fn cancellation_column(headings: [Str]) -> Size? {
  if find_column(headings, "cancelled") is some(at) { return at }
  at = try headings.find_where(each => mentions_cancel(each))
  fail Problem.unknown_cancel_heading(headings[at])
}

// A heading can be as long as the book, so it isn't copied to put it in lower case.
fn mentions_cancel(heading: [u8]) -> Bool {
  claim result == heading.lower_ascii().contains("cancel")

  for at in 0..heading.size {
    if heading[at..].starts_with_no_case_ascii("cancel") { return true }
  }

  false
}

fn find_column(headings: [Str], name: Str) -> Size? {
  at = try headings.find_where(each => is_named(each, name))
  if headings.find_last_where(each => is_named(each, name)) != at {
    fail Problem.repeated_column(name)
  }

  at
}

// The column that has the label. If there's none, the label is blank.
pub fn Columns.of_label(self, wanted: Wanted) -> Size? {
  match wanted {
    :ids => @id
    :portfolios => @portfolio
    :policies | :nothing => none
  }
}

// The policy that a row with these four cells stands for, or none if it's a bad row.
pub spec fn policy_of(premium: [u8], effective: [u8], expiry: [u8], cancelled: [u8]) -> Policy? {
  claim if result is some(policy) {
    end_of_cover(cancelled, policy.effective, policy.expiry) == policy.end()
  }

  cents = try premium.parse_digits(10)
  first = time.epoch_day(try time.parsed_date(effective))
  last = time.epoch_day(try time.parsed_date(expiry))
  end = try end_of_cover(cancelled, first, last)
  if cents >= 0 and batch.is_term(first, last) {
    Policy { premium: cents, effective: first, expiry: last, days_cancelled: last - end }
  } else {
    none
  }
}

// A `cancelled` cell is empty, or has a date from the effective date through the expiry date.
pub spec fn end_of_cover(cancelled: [u8], effective: Int, expiry: Int) -> Int? {
  if cancelled.size == 0 { return expiry }
  day = time.epoch_day(try time.parsed_date(cancelled))
  if effective <= day <= expiry { day } else { none }
}

spec fn Columns.policy_in(self, row: [Str]) -> Policy? {
  if row.size != @count { return none }
  cancelled = if @cancelled is some(at) { row[at].bytes } else { [] }
  policy_of(row[@premium], row[@effective], row[@expiry], cancelled)
}

// A number or a date has no quote, so it doesn't matter whether those in the cells are doubled.
pub fn Columns.read_policy(self, row: [Str]) -> Policy {
  claim if succeeds { @policy_in(row) == result }
  claim if fails { @policy_in(row) is none }

  if row.size != @count { fail Problem.not_csv(:wrong_cell_count) }
  premium: Cents = row[@premium].parse_digits(10) else fail Problem.bad_premium
  effective = (Date.parse(row[@effective]) else fail Problem.bad_date("effective")).day_number()
  expiry = (Date.parse(row[@expiry]) else fail Problem.bad_date("expiry")).day_number()
  if expiry <= effective { fail Problem.empty_term }

  end = if @cancelled is some(at) { read_end(row[at], effective, expiry) } else { expiry }
  Policy { premium, effective, expiry, days_cancelled: expiry - end }
}

// The first day that a policy doesn't earn, given its `cancelled` cell.
pub fn read_end(cancelled: [u8], effective: Day, expiry: Day) -> Day {
  claim succeeds == (end_of_cover(cancelled, effective, expiry) is not none)
  claim if succeeds { end_of_cover(cancelled, effective, expiry) == result }

  if cancelled.is_empty() { return expiry }
  day = (Date.parse(cancelled) else fail Problem.bad_date("cancelled")).day_number()
  if day < effective or day > expiry { fail Problem.cancelled_outside_term }
  day
}

// Passes on the rows of `lines`. It fails at the first bad row, counting lines from their start.
pub fn Columns.each_batch<E>(self, lines: [u8], wanted: Wanted, add: fn([u8], Batch) fails E) {
  claim if succeeds { splitter.has_no_zero(lines, lines.size) }

  text = lines.utf8() else fail InvalidBook { line: 1 + valid_lines(lines), problem: :not_utf8 }
  var rows = Splitter(text), batch = Batch(), labels = List<u8>()
  loop {
    invariant rows.text == text

    has_row = rows.next()
    if has_row {
      policy = @read_policy(rows.raw_cells) catch problem {
        fail InvalidBook { line: rows.line, problem }
      }

      start = labels.size
      if @of_label(wanted) is some(column) {
        rows.with_text(column, label => {
          if wanted is :ids { add_cell(edit labels, label) } else { labels.extend(label) }
        })
      }

      batch.push(Span { start, size: labels.size - start }, policy)
      if batch.size < capacity { continue }
    }

    labels.grow_by(padding, 0)
    add(labels, batch)
    if not has_row { return }
    labels.clear()
    batch.size = 0
  }
}

const needs_quotes = ascii_set(",\"\r\n")

// Text as a CSV cell, by RFC 4180.
pub spec fn cell_of(text: [u8]) -> [u8] {
  if text.any(byte => byte is ',' | '"' | '\r' | '\n') {
    "\"" + with_quotes_doubled(text) + "\""
  } else {
    text
  }
}

spec fn with_quotes_doubled(text: [u8]) -> [u8] {
  text.flat_map(byte => if byte == '"' { [byte, byte] } else { [byte] })
}

pub fn add_cell(edit out: List<u8>, cell: Str) {
  claim out == old out + cell_of(cell)

  if cell.find_in(needs_quotes) is none { return out.extend(cell) }
  out.push('"')
  for byte in cell.bytes {
    if byte == '"' { out.push(byte) }
    out.push(byte)
  }

  out.push('"')
}

// The number of lines that end before the first byte that isn't UTF-8.
pub fn valid_lines(bytes: [u8]) -> Int {
  bytes[..bytes.find_invalid_utf8() else bytes.size].count(byte => byte == '\n')
}
