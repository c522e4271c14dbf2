// Some consecutive rows of a book, laid out by column.
import ./policy { Cents, Policy }

pub const capacity = 256

// A batch's text goes on for this many bytes past its last row or label, so that any of them can be
// read a whole vector at a time.
pub const padding = 128

// What a report needs of each row. With `ids` or `portfolios`, that's its policy and a label. An id
// is given as a CSV cell, with quotes if it needs them. With `policies` the labels are blank, and
// with `nothing` the rows are only checked and counted.
pub type Wanted = ids | portfolios | policies | nothing

// Where a label is, in the text that comes with its batch.
pub data Span { start: Size, size: Size }

// A date's day number, a policy's term and a part of it, in types that are narrow enough for
// vectors.
pub type ShortDay = i32 where -(1 << 23) < it < 1 << 23
pub type Term = i32 where 1 <= it < 1 << 24
pub type DayCount = i32 where 0 <= it < 1 << 24

pub type Batch {
  pub size: Int where 0 <= it <= capacity = 0,
  pub labels: [Span; capacity] = [Span { start: 0, size: 0 }; capacity],
  pub premiums: [Cents; capacity] = [0; capacity],
  pub readonly effective: [ShortDay; capacity] = [0; capacity],
  pub readonly terms: [Term; capacity] = [1; capacity],
  pub readonly days_in_force: [DayCount; capacity] = [1; capacity],
}
  // Whatever reads a book can only put policies in a batch.
  claim every row in 0..capacity { is_term(@effective[row], @effective[row] + @terms[row]) }
  claim every row in 0..capacity { @days_in_force[row] <= @terms[row] }

pub spec fn is_term(effective: Int, expiry: Int) -> Bool {
  -719_529 <= effective < expiry <= 2_932_896
}

pub fn Batch.new() -> Batch { Batch {} }

pub fn Batch.push(edit self, label: Span, policy: Policy) {
  require @size < capacity
  claim never panics
  claim @size == old @size + 1 and @labels[old @size] == label and @policy(old @size) == policy
  claim every row in 0..old @size {
    @labels[row] == (old @labels)[row] and @policy(row) == (old self).policy(row)
  }

  @labels[@size] = label
  @premiums[@size] = policy.premium
  @set_term(@size, i32(policy.effective), i32(policy.expiry))
  @cancel(@size, i32(policy.days_in_force()))
  @size += 1
}

// The whole term is in force, unless `cancel` is called afterward.
pub inline fn Batch.set_term(edit self, row: Size, effective: i32, expiry: i32) {
  proved require row < capacity, is_term(effective, expiry)

  @effective[row] = effective
  @terms[row] = expiry - effective
  @days_in_force[row] = expiry - effective
}

pub inline fn Batch.cancel(edit self, row: Size, days_in_force: i32) {
  proved require row < capacity, 0 <= days_in_force <= @terms[row]

  @days_in_force[row] = days_in_force
}

// The `min` changes nothing, but spares the vectors their guards.
pub inline fn Batch.in_force(self, row: Size) -> DayCount {
  require row < capacity
  claim result == @days_in_force[row]

  min(@days_in_force[row], @terms[row])
}

pub spec fn Batch.has(self, row: Int, policy: Policy) -> Bool {
  0 <= row < @size
    and policy.premium == @premiums[row]
    and policy.effective == @effective[row]
    and policy.term() == @terms[row]
    and policy.days_in_force() == @days_in_force[row]
}

pub inline fn Batch.policy(self, row: Size) -> Policy {
  require row < capacity
  claim never panics
  claim if row < @size { @has(row, result) }

  effective = Int(@effective[row])
  Policy {
    premium: @premiums[row],
    effective,
    expiry: effective + @terms[row],
    days_cancelled: @terms[row] - @days_in_force[row],
  }
}

pub spec fn Batch.policies(self) -> [Policy] {
  claim result.size == @size and (every row, policy in result { policy == @policy(row) })

  range_list(0, @size).map(row => @policy(row))
}

pub inline fn Span.of(self, text: [u8]) -> [u8] { text[@start..@start + @size] }

// The same as `of`, for proofs.
pub spec fn Span.bytes(self, text: [u8]) -> [u8] {
  if @start + @size <= text.size { text[@start..@start + @size] } else { [] }
}
