// Rounds a report's rows to whole dollars, in such a way that each row still adds up.
import ./page { Rows }
import ./reserve { RollForward }
import ./rounding
import ./statement { Figures }

pub fn round_rows(edit figures: Rows) {
  proved require every row in figures.exact() { rounding.is_sound(row) }
  claim never panics
  claim rounding.are_rounded(figures.exact(), (old figures).exact())

  match edit figures {
    :earnings(rows) => for edit row in rows { row = round_earnings(row) }
    :roll_forward(rows) => for edit row in rows { row = round_roll_forward(row) }
  }
}

// Unearned is what's left. That's its own nearest dollar, unless the row then wouldn't add up.
fn round_earnings(cents: Figures) -> Figures {
  proved require rounding.is_sound(:earnings(cents.exact()))
  claim rounding.is_rounded(:earnings(result.exact()), :earnings(cents.exact()))

  written = nearest(cents.written)
  earned_to_date = nearest(cents.earned_to_date)
  Figures {
    written,
    earned: nearest(cents.earned),
    earned_to_date,
    unearned: written - earned_to_date,
  }
}

// The reserve is always its nearest dollar, so each period opens as the last one closed. If the row
// then wouldn't add up, the movements give way. Earned goes last, since it's in both reports.
fn round_roll_forward(cents: RollForward) -> RollForward {
  proved require rounding.is_sound(:roll_forward(cents.exact()))
  claim rounding.is_rounded(:roll_forward(result.exact()), :roll_forward(cents.exact()))

  (opening, closing) = (nearest(cents.opening), nearest(cents.closing))
  growth = closing - opening
  earned = nearest(cents.earned)
  returned = round_toward(cents.returned, nearest(cents.new) - earned - growth)
  new = round_toward(cents.new, growth + returned + earned)
  RollForward {
    opening,
    new,
    returned,
    earned: new - returned - growth,
    closing,
    advance: nearest(cents.advance),
  }
}

fn nearest(cents: i128) -> i128 { cents / 100 + Int(cents % 100 >= 50) }

// Rounds up or down, whichever comes closer to the dollars that are wanted.
fn round_toward(cents: i128, wanted: i128) -> i128 {
  down = cents / 100
  down + Int(wanted > down and cents % 100 > 0)
}
