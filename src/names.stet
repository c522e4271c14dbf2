// Remembers the numbers of short names, to find them sooner than a Map can.
import ./batch { Batch, Span, capacity }

const longest_name = 16
const slot_bits = 14

// A name is remembered only if one of this many slots is free, so no book can make a search slow.
const max_probes = 4

// A name's bytes, followed by as many zeros as will fit. If that leaves the last byte free, it has
// `size_tag` plus the name's size.
data Key { low: u64, high: u64 }

// UTF-8 never ends with a byte this large.
const size_tag = 0xf0

const no_name = Key { low: 1, high: u64(size_tag) << 56 }

// The bits of a key that a name of some size fills, and the tag for that size.
data Shape { low: u64, high: u64, tag: u64 }

const shapes: List<Shape> = List.filled_by(longest_name + 1, size => Shape {
  low: low_bytes(min(size, 8)),
  high: low_bytes(max(size - 8, 0)),
  tag: if size < longest_name { u64(size_tag + size) << 56 } else { 0 },
})

fn low_bytes(count: Int) -> u64 {
  if count >= 8 { u64.max_value() } else { (u64(1) << (8 * count)) - 1 }
}

// The number of a name that isn't remembered.
pub const unknown = 0

// `keys[number]` is the name that has that number.
pub type Names {
  slots: [u16; 1 << slot_bits] = [unknown; 1 << slot_bits],
  keys: List<Key> = [no_name],
  pub readonly added: ProofOnly<List<List<u8>>> = proof_only([]),
}
  claim @keys.size == @added.size + 1 and @keys[0] == no_name
  claim every at, name in @added { @keys[at + 1] == no_name or @keys[at + 1].spells(name) }

pub fn Names.new() -> Names {
  claim result.added == []

  Names {}
}

// The number is either unknown or this name's own.
pub spec fn Names.is_number(self, number: Int, name: [u8]) -> Bool {
  number == unknown or (1 <= number <= @added.size and @added[number - 1] == name)
}

spec fn Key.spells(self, name: [u8]) -> Bool {
  last = byte_of(@high, 7)
  name.size == (if last >= size_tag { last - size_tag } else { longest_name })
    and (every at, byte in name {
      byte == if at < 8 { byte_of(@low, at) } else { byte_of(@high, at - 8) }
    })
}

spec fn byte_of(word: u64, at: Int) -> Int {
  if 0 <= at < 8 { (word >> (8 * at)) & 0xff } else { 0 }
}

inline fn has_key(text: [u8], name: Span) -> Bool {
  name.size < longest_name
    or (name.size == longest_name and text[name.start + longest_name - 1] < size_tag)
}

inline fn key_of(text: [u8], name: Span) -> Key {
  proved require has_key(text, name)
  claim result.spells(name.bytes(text)) by { cases name.size }
  claim result != no_name

  bytes = text[name.start..name.start + longest_name]
  shape = shapes[name.size]
  Key { low: bytes.load_le64(0) & shape.low, high: (bytes.load_le64(8) & shape.high) | shape.tag }
}

inline fn Key.slot(self, probe: Size) -> Size {
  hash = (@low +% @high.rotate_left(29)) *% 0x9e37_79b9_7f4a_7c15
  (Int(hash >> (64 - slot_bits)) + probe) % (1 << slot_bits)
}

// Gives the name the next number, counting from 1, and remembers that if it can.
pub fn Names.add(edit self, text: [u8], name: Span) {
  claim @added == old @added + [name.bytes(text)]

  @added = proof_only(@added + [name.bytes(text)])
  key = if has_key(text, name) { key_of(text, name) } else { no_name }
  @keys.push(key)
  number = u16.of(@keys.size - 1) else return
  if key == no_name { return }
  for probe in 0..max_probes {
    if @slots[key.slot(probe)] != unknown { continue }
    @slots[key.slot(probe)] = number
    return
  }
}

// Sets `numbers` to the number of each row's label.
pub simd fn Names.find_all(self, text: [u8], batch: Batch, edit numbers: [u16; capacity]) {
  claim every row in 0..batch.size { @is_number(numbers[row], batch.labels[row].bytes(text)) }

  (slots, keys) = (@slots[..], @keys[..])
  for row in 0..batch.size { numbers[row] = find(slots, keys, text, batch.labels[row]) }
}

inline fn find(slots: [u16], keys: [Key], text: [u8], name: Span) -> u16 {
  claim result == unknown
    or (result < keys.size and keys[result] != no_name and keys[result].spells(name.bytes(text)))

  if not has_key(text, name) { return unknown }
  key = key_of(text, name)
  first = slots[key.slot(0)]
  if keys[first] == key { return first }

  for probe in 1..max_probes {
    number = slots[key.slot(probe)]
    if keys[number] == key { return number }
  }

  unknown
}
