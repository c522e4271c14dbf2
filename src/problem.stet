// What can be wrong with a book, and the words for it.
import csv
import ./splitter { max_columns }

pub data InvalidBook { line: Int, problem: Problem }

pub type Problem =
  | not_utf8
  | zero_byte
  | not_csv(csv.ErrorKind)
  | too_many_columns
  | missing_column(Text)
  | repeated_column(Text)
  | unknown_cancel_heading(Text)
  | no_rows
  | bad_premium
  | bad_date(Text)
  | empty_term
  | cancelled_outside_term

pub fn Problem.message(self) -> Text {
  match self {
    :not_utf8 => "the text isn't UTF-8"
    :zero_byte => "the row has a zero byte, so the book may be damaged"
    :not_csv(kind) => "{kind.message()}"
    :too_many_columns => "the header has more than {max_columns.with_commas()} columns"
    :missing_column(name) => "the header has no column named {name}"
    :repeated_column(name) => "the header has more than one column named {name}"
    :unknown_cancel_heading(heading) =>
      "the header has \"{heading}\", but no column named cancelled"
    :no_rows => "the book has no policy rows"
    :bad_premium => "premium_cents must be a whole number from 0 to {Int.max_value()}"
    :bad_date(column) => "{column} must be a real date, written as YYYY-MM-DD"
    :empty_term => "expiry must be later than effective"
    :cancelled_outside_term => "cancelled must be a date from effective through expiry"
  }
}
