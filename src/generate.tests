import ./plain

test "a generated book is valid, and has as many policies as were asked for" {
  size = each(0, 1, 3000)
  expect plain.read(book_bytes(size, seed: 1)).size == size
}

test "the seed decides the book" {
  expect book_bytes(20, seed: 1) == book_bytes(20, seed: 1)
  expect book_bytes(20, seed: 1) != book_bytes(20, seed: 2)
}
