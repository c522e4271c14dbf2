import ./fixtures { periods_of }
import ./periods { Step }
import ./policy { Cents }

test "a policy is in advance, then new, and leaves the reserve as it's earned or returned" {
  policy = Policy { premium: 100, effective: 1, expiry: 4, days_cancelled: 1 }
  expect roll_forward([policy], [], periods_of(0, 4, :day), each(Method.all)) == [
    RollForward { opening: 0, new: 0, returned: 0, earned: 0, closing: 0, advance: 100 },
    RollForward { opening: 0, new: 100, returned: 0, earned: 34, closing: 66, advance: 0 },
    RollForward { opening: 66, new: 0, returned: 0, earned: 33, closing: 33, advance: 0 },
    RollForward { opening: 33, new: 0, returned: 33, earned: 0, closing: 0, advance: 0 },
    RollForward { opening: 0, new: 0, returned: 0, earned: 0, closing: 0, advance: 0 },
  ]
}

test "the first and last dates there are" {
  (first, last) = (-719_528, 2_932_896)
  flat = Policy { premium: 7, effective: first, expiry: last, days_cancelled: last - first }
  expect roll_forward([flat], [], periods_of(first, first, :day), :running_total)
    == [RollForward { opening: 0, new: 7, returned: 7, earned: 0, closing: 0, advance: 0 }]

  full = Policy { premium: 7, effective: last - 1, expiry: last }
  expect roll_forward([full], [], periods_of(last - 1, last, :range), :running_total)
    == [RollForward { opening: 0, new: 7, returned: 0, earned: 7, closing: 0, advance: 0 }]
}

test "a cancellation restates no period that ended before it" (
  premium: Cents,
  effective: i8,
  extra_days: u8,
  days: u8,
  step: Step,
) {
  whole = Policy { premium, effective, expiry: Int(effective) + 1 + extra_days }
  cancelled = Policy { ..whole, days_cancelled: Int(days) % (whole.term() + 1) }
  periods = periods_of(-130, cancelled.end() - 1, step)
  expect roll_forward([cancelled], [], periods, :running_total)
    == roll_forward([whole], [], periods, :running_total)
  expect statement.figures([cancelled], periods, :running_total)
    == statement.figures([whole], periods, :running_total)
}
