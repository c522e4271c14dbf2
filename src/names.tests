import ./batch { padding }

fn padded(name: Str) -> List<u8> { concat([name, List.filled(padding, u8('a'))]) }

fn Names.add_text(edit self, name: Str) { @add(padded(name), Span { start: 0, size: name.size }) }

fn Names.find_text(self, name: Str) -> u16 {
  find(@slots, @keys, padded(name), Span { start: 0, size: name.size })
}

test "names that differ only in size are told apart" {
  letter = each("a", "\u{0}")
  var names = Names()
  for size in 0..=longest_name {
    expect names.find_text(letter.repeat(size)) == unknown
    names.add_text(letter.repeat(size))
  }

  for size in 0..=longest_name { expect names.find_text(letter.repeat(size)) == size + 1 }
  names.add_text(letter.repeat(longest_name + 1))
  expect names.find_text(letter.repeat(longest_name + 1)) == unknown
  names.add_text("b")
  expect names.find_text("b") == longest_name + 3
}

test "with more names than slots, each has its own number or none" {
  var names = Names()
  for at in 0..20_000 { names.add_text("{at}") }
  numbers = List.filled_by(20_000, at => names.find_text("{at}"))
  expect numbers[..300].all(number => number != unknown) and numbers.has(unknown)
  for at, number in numbers { expect number == at + 1 or number == unknown }
}

test "a name whose number is too large for a slot is never given a smaller one" {
  var names = Names()
  long = padded("x".repeat(longest_name + 1))
  for _ in 1..u16.max_value() { names.add(long, Span { start: 0, size: longest_name + 1 }) }
  for name in ["a", "b", "c"] { names.add_text(name) }
  expect ["a", "b", "c"].map(name => names.find_text(name)) == [u16.max_value(), unknown, unknown]
}

test "a long name isn't taken for a short one whose tag is its last byte" {
  var names = Names()
  names.add_text("a")
  look_alike = concat(["a", List.filled(14, u8(0)), [u8(size_tag + 1)], [u8(0); padding]])
  expect find(names.slots, names.keys, look_alike, Span { start: 0, size: longest_name }) == unknown
}
