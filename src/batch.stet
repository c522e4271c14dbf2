// Some consecutive rows of a book, laid out by column.
import ./policy { Cents, Policy }

pub const capacity = 256

// A batch's text goes on for this many bytes past its last row or label, so that any of them can be
// read a whole vector at a time.
pub const padding = 128

// What a report needs of each row. With `ids` or `portfolios`, that's its policy and a label. An id
// is given as a CSV cell, with quotes if it needs them. With `policies` the labels are blank, and
// with `nothing` the rows are only checked and counted.
pub type Wanted = ids | portfolios | policies | nothing

// Where a label is, in the text that comes with its batch.
pub data Span { start: Size, size: Size }

// A date's day number and a policy's term, in types that are narrow enough for vectors.
pub type ShortDay = i32 where -(1 << 23) < it < 1 << 23
pub type Term = i32 where 1 <= it < 1 << 24

pub data Batch {
  size: Int where 0 <= it <= capacity = 0,
  labels: [Span; capacity] = [Span { start: 0, size: 0 }; capacity],
  premiums: [Cents; capacity] = [0; capacity],
  effective: [ShortDay; capacity] = [0; capacity],
  terms: [Term; capacity] = [1; capacity],
}

pub fn Batch.push(edit self, label: Span, policy: Policy) {
  require @size < capacity

  @labels[@size] = label
  @premiums[@size] = policy.premium
  @effective[@size] = i32(policy.effective)
  @terms[@size] = i32(policy.term())
  @size += 1
}

pub spec fn Batch.has(self, row: Int, policy: Policy) -> Bool {
  0 <= row < @size
    and policy.premium == @premiums[row]
    and policy.effective == @effective[row]
    and policy.term() == @terms[row]
}

pub inline fn Batch.policy(self, row: Size) -> Policy {
  claim if row < @size { @has(row, result) }

  effective = Int(@effective[row])
  Policy { premium: @premiums[row], effective, expiry: effective + @terms[row] }
}

pub inline fn Span.of(self, text: [u8]) -> [u8] { text[@start..@start + @size] }
