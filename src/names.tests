import ./batch { padding }

fn padded(name: Str) -> List<u8> { concat([name, List.filled(padding, u8('a'))]) }

fn Names.add_text(edit self, name: Str) -> u16? {
  @add(padded(name), Span { start: 0, size: name.size })
}

fn Names.find_text(self, name: Str) -> u16 {
  @find(padded(name), Span { start: 0, size: name.size })
}

test "names that differ only in size are told apart" {
  letter = each("a", "\u{0}")
  var names = Names()
  for size in 0..=longest_name {
    expect names.find_text(letter.repeat(size)) == unknown
    expect names.add_text(letter.repeat(size)) == u16(size + 1)
  }

  for size in 0..=longest_name { expect names.find_text(letter.repeat(size)) == size + 1 }
  expect names.find_text(letter.repeat(longest_name + 1)) == unknown
  expect names.add_text(letter.repeat(longest_name + 1)) is none
}

test "with more names than slots, each has its own number or none" {
  var names = Names()
  numbers = List.filled_by(20_000, at => names.add_text("{at}") else unknown)
  expect numbers[..300].all(number => number != unknown) and numbers.has(unknown)
  for at, number in numbers { expect names.find_text("{at}") == number }
}
