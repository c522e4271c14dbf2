// Remembers the numbers of short names, to find them sooner than a Map can.
import ./batch { Batch, Span, capacity }

const longest_name = 16
const slot_bits = 14

// A name is remembered only if one of this many slots is free, so no book can make a search slow.
const max_probes = 4

// A name's bytes, followed by as many of 0xff as will fit. UTF-8 never has that byte.
data Key { low: u64, high: u64 }

const no_name = Key { low: 0xff, high: 0 }

const fillers: List<Key> = List.filled_by(longest_name + 1, size => {
  bytes = List.filled_by(longest_name, at => if at < size { u8(0) } else { u8(0xff) })
  Key { low: bytes.load_le64(0), high: bytes.load_le64(8) }
})

// The number of a name that isn't remembered.
pub const unknown = 0

// `keys[number]` is the name that has that number.
pub type Names {
  slots: [u16; 1 << slot_bits] = [unknown; 1 << slot_bits],
  keys: List<Key> = [no_name],
}

pub fn Names.new() -> Names { Names {} }

inline fn key_of(text: [u8], name: Span) -> Key {
  bytes = text[name.start..name.start + longest_name]
  filler = fillers[name.size]
  Key { low: bytes.load_le64(0) | filler.low, high: bytes.load_le64(8) | filler.high }
}

inline fn Key.slot(self, probe: Size) -> Size {
  hash = (@low +% @high.rotate_left(29)) *% 0x9e37_79b9_7f4a_7c15
  (Int(hash >> (64 - slot_bits)) + probe) % (1 << slot_bits)
}

// Gives the name the next number, counting from 1, and remembers that if it can.
pub fn Names.add(edit self, text: [u8], name: Span) {
  key = if name.size <= longest_name { key_of(text, name) } else { no_name }
  @keys.push(key)
  number = u16.of(@keys.size - 1) else return
  if key == no_name { return }
  for probe in 0..max_probes {
    if @slots[key.slot(probe)] != unknown { continue }
    @slots[key.slot(probe)] = number
    return
  }
}

// Sets `numbers` to the number of each row's label.
pub simd fn Names.find_all(self, text: [u8], batch: Batch, edit numbers: [u16; capacity]) {
  (slots, keys) = (@slots[..], @keys[..])
  for row in 0..batch.size { numbers[row] = find(slots, keys, text, batch.labels[row]) }
}

inline fn find(slots: [u16], keys: [Key], text: [u8], name: Span) -> u16 {
  if name.size > longest_name { return unknown }
  key = key_of(text, name)
  first = slots[key.slot(0)]
  if keys[first] == key { return first }

  for probe in 1..max_probes {
    number = slots[key.slot(probe)]
    if keys[number] == key { return number }
  }

  unknown
}
