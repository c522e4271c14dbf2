// The figures of a batch's policies, worked out side by side and ready to print.
//
// Each form has a loop of its own, which repeats `running.earned_as_of` in 32 bits and without
// branches, so that it runs on vectors.
import cpu/simd512
import ./batch { Batch }
import ./digits { Digits, Short }
import ./form { Form }
import ./model
import ./periods { Periods }
import ./policy { Day }

// A sheet has the figures of the policies whose premiums have at most eight digits.
pub const max_sheet_premium = 99_999_999

// A batch with more lines than this would take a sheet out of the cache.
const max_lines = 1 << 14

// `amounts` has columns of a number for each row. Each period has one for each of its figures, in
// the order that they're printed.
pub type Sheet { amounts: List<Short> = [], pub readonly digits: Digits = Digits() }

pub fn Sheet.new() -> Sheet { Sheet {} }

// The sheet has these figures in decimal for a row and period, in a batch that has `rows` of them.
pub spec fn Sheet.shows(self, rows: Int, row: Int, at: Int, line: model.Row) -> Bool {
  match line {
    :earnings(figures) => {
      first = 4 * at * rows + row
      @digits.spells(first, figures.written)
        and @digits.spells(first + rows, figures.earned)
        and @digits.spells(first + 2 * rows, figures.earned_to_date)
        and @digits.spells(first + 3 * rows, figures.unearned)
    }
    :roll_forward(figures) => {
      first = 6 * at * rows + row
      @digits.spells(first, figures.opening)
        and @digits.spells(first + rows, figures.new)
        and @digits.spells(first + 2 * rows, figures.returned)
        and @digits.spells(first + 3 * rows, figures.earned)
        and @digits.spells(first + 4 * rows, figures.closing)
        and @digits.spells(first + 5 * rows, figures.advance)
    }
  }
}

// The sheet has every period's figures for each of the batch's policies that belongs on one.
pub spec fn Sheet.is_of(self, batch: Batch, periods: Periods, form: Form) -> Bool {
  size = form.width() * (periods.dates.size - 1) * batch.size
  @digits.counts.size >= size
    and @digits.text.size >= 8 * size + 8
    and (every row in 0..batch.size {
      every at in 0..periods.dates.size - 1 {
        if batch.premiums[row] <= max_sheet_premium {
          @shows(
            batch.size,
            row,
            at,
            model.row([batch.policy(row)], periods.dates[at], periods.dates[at + 1], form),
          )
        }
      }
    })
}

// Returns false if the batch has too many lines. A row whose premium is too large gets zeros.
pub fn Sheet.fill(edit self, batch: Batch, periods: Periods, form: Form) -> Bool {
  claim never panics
  claim result == (batch.size * (periods.dates.size - 1) <= max_lines)
  claim if result { @is_of(batch, periods, form) }

  count = periods.dates.size - 1
  if batch.size * count > max_lines { return false }

  size = form.width() * count * batch.size
  @amounts.grow_to(size, 0)
  match form {
    :earnings => fill_earnings(batch, periods, edit @amounts[..size])
    :roll_forward => fill_roll_forward(batch, periods, edit @amounts[..size])
  }

  @digits.set(@amounts[..size])
  true
}

// ## Earnings
simd fn fill_earnings(batch: Batch, periods: Periods, edit amounts: [Short]) {
  proved require amounts.size == 4 * (periods.dates.size - 1) * batch.size
  claim never panics
  claim every at in 0..periods.dates.size - 1 {
    has_earnings(amounts, 4 * at * batch.size, batch, periods.dates[at], periods.dates[at + 1])
  }

  simd512.enable()

  rows = batch.size
  for at in 0..periods.dates.size - 1 {
    edit columns = amounts[4 * at * rows..4 * (at + 1) * rows]
    fill_earnings_period(batch, periods.dates[at], periods.dates[at + 1], edit columns)
  }
}

// The four columns from `first` on have the earnings of each policy that belongs on a sheet.
spec fn has_earnings(
  amounts: [Short],
  first: Int,
  batch: Batch,
  opening: Int,
  closing: Int,
) -> Bool {
  rows = batch.size
  0 <= first
    and first + 4 * rows <= amounts.size
    and (every row in 0..rows {
      if batch.premiums[row] <= max_sheet_premium {
        model.figures([batch.policy(row)], opening, closing) == model.Figures {
          written: amounts[first + row],
          earned: amounts[first + rows + row],
          earned_to_date: amounts[first + 2 * rows + row],
          unearned: amounts[first + 3 * rows + row],
        }
      }
    })
}

inline fn fill_earnings_period(batch: Batch, opening: Day, closing: Day, edit columns: [Short]) {
  require columns.size == 4 * batch.size, opening <= closing
  claim never panics
  claim has_earnings(columns, 0, batch, opening, closing)

  rows = batch.size
  (first_day, next_day) = (i32(opening) + 1, i32(closing) + 1)
  for row in 0..rows {
    premium = premium_of(batch, row)
    term = batch.terms[row]
    base = premium / term
    spare = premium - base * term
    in_force = batch.in_force(row)
    days_before = max(min(first_day - batch.effective[row], in_force), 0)
    days = max(min(next_day - batch.effective[row], in_force), 0)
    to_date = base * days + min(days, spare)
    earned = base * (days - days_before) + (min(days, spare) - min(days_before, spare))
    kept = if next_day > batch.effective[row] + in_force { to_date } else { premium }
    columns[row] = u32(kept)
    columns[rows + row] = u32(earned)
    columns[2 * rows + row] = u32(to_date)
    columns[3 * rows + row] = u32(kept - to_date)
  }
}

// ## The roll-forward
simd fn fill_roll_forward(batch: Batch, periods: Periods, edit amounts: [Short]) {
  proved require amounts.size == 6 * (periods.dates.size - 1) * batch.size
  claim never panics
  claim every at in 0..periods.dates.size - 1 {
    has_roll_forward(amounts, 6 * at * batch.size, batch, periods.dates[at], periods.dates[at + 1])
  }

  simd512.enable()

  rows = batch.size
  for at in 0..periods.dates.size - 1 {
    edit columns = amounts[6 * at * rows..6 * (at + 1) * rows]
    fill_roll_forward_period(batch, periods.dates[at], periods.dates[at + 1], edit columns)
  }
}

// The six columns from `first` on have the roll-forward of each policy that belongs on a sheet.
spec fn has_roll_forward(
  amounts: [Short],
  first: Int,
  batch: Batch,
  opening: Int,
  closing: Int,
) -> Bool {
  rows = batch.size
  0 <= first
    and first + 6 * rows <= amounts.size
    and (every row in 0..rows {
      if batch.premiums[row] <= max_sheet_premium {
        model.roll_forward([batch.policy(row)], opening, closing) == model.RollForward {
          opening: amounts[first + row],
          new: amounts[first + rows + row],
          returned: amounts[first + 2 * rows + row],
          earned: amounts[first + 3 * rows + row],
          closing: amounts[first + 4 * rows + row],
          advance: amounts[first + 5 * rows + row],
        }
      }
    })
}

inline fn fill_roll_forward_period(
  batch: Batch,
  opening: Day,
  closing: Day,
  edit columns: [Short],
) {
  require columns.size == 6 * batch.size, opening <= closing
  claim never panics
  claim has_roll_forward(columns, 0, batch, opening, closing)

  rows = batch.size
  (first_day, next_day) = (i32(opening) + 1, i32(closing) + 1)
  for row in 0..rows {
    premium = premium_of(batch, row)
    term = batch.terms[row]
    base = premium / term
    spare = premium - base * term
    in_force = batch.in_force(row)

    // These count from the effective date to the period's first day, and to the day after its last.
    (from, to) = (first_day - batch.effective[row], next_day - batch.effective[row])
    days_before = max(min(from, in_force), 0)
    days = max(min(to, in_force), 0)
    left_before = premium - (base * days_before + min(days_before, spare))
    left = premium - (base * days + min(days, spare))
    earned = base * (days - days_before) + (min(days, spare) - min(days_before, spare))
    columns[row] = u32(if (0 < from) & (from <= in_force) { left_before } else { 0 })
    columns[rows + row] = u32(if (from <= 0) & (0 < to) { premium } else { 0 })
    columns[2 * rows + row] = u32(if (from <= in_force) & (in_force < to) { left } else { 0 })
    columns[3 * rows + row] = u32(earned)
    columns[4 * rows + row] = u32(if (0 < to) & (to <= in_force) { left } else { 0 })
    columns[5 * rows + row] = u32(if to <= 0 { premium } else { 0 })
  }
}

inline fn premium_of(batch: Batch, row: Size) -> i32 {
  i32(if batch.premiums[row] <= max_sheet_premium { batch.premiums[row] } else { 0 })
}
