// Some consecutive rows of a book, laid out by column.
import ./policy { Cents, Policy }

pub const capacity = 256

// A batch's text goes on for this many bytes past its last row or label, so that any of them can be
// read a whole vector at a time.
pub const padding = 128

// What a report needs to call each row. An id is given as a CSV cell, with quotes if it needs them.
pub type Label = id | portfolio | blank

// Where a label is, in the text that comes with its batch.
pub data Span { start: Size, size: Size }

pub data Batch {
  size: Int where 0 <= it <= capacity = 0,
  labels: [Span; capacity] = [Span { start: 0, size: 0 }; capacity],
  premiums: [Cents; capacity] = [0; capacity],
  effective: [i32; capacity] = [0; capacity],
  expiry: [i32; capacity] = [0; capacity],
}

pub fn Batch.push(edit self, label: Span, policy: Policy) {
  require @size < capacity

  @labels[@size] = label
  @premiums[@size] = policy.premium
  @effective[@size] = i32(policy.effective)
  @expiry[@size] = i32(policy.expiry)
  @size += 1
}

pub inline fn Batch.policy(self, row: Size) -> Policy {
  Policy { premium: @premiums[row], effective: @effective[row], expiry: @expiry[row] }
}

pub inline fn Span.of(self, text: [u8]) -> [u8] { text[@start..@start + @size] }
