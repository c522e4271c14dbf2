// What the tests of several modules share.
import time { Date }
import ./periods { Periods, Step }
import ./policy { Cents, Day, Policy }

pub const zero_byte = "the row has a zero byte, so the book may be damaged"

pub fn periods_of(from: Day, to: Day, step: Step) -> Periods {
  Periods(Date.from_day_number(from), Date.from_day_number(to), step)
}

// The term of a policy near day 0, so that it often starts or ends before a range, in it or after
// it.
pub data Nearby { effective: i8, extra_days: u8, days_cancelled: u8? }

pub fn Nearby.policy(self, premium: Cents) -> Policy {
  term = 1 + Int(@extra_days)
  days_cancelled = Int(@days_cancelled else 0) % (term + 1)
  Policy { premium, effective: @effective, expiry: @effective + term, days_cancelled }
}

// Collects a report that several cores write.
pub type Paper { bytes: List<u8> = [] }

pub fn Paper.new() -> Paper { Paper {} }

fn Paper.print(edit self, more: [u8]) { @bytes.extend(more) }

fn Paper.contents(self) -> List<u8> { @bytes }

pub locked port Printer = Paper { print, contents }
