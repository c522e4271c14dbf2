// Reads a book of policies from CSV, a batch of rows at a time on all cores.
import ./batch { Batch, Wanted }
import ./control { Expected, Totals }
import ./headers { Header }
import ./pieces { Pieces, Snapshot }
import ./problem { InvalidBook }
import ./rows { Columns }
import ./scan { Scanner }
import ./source { Lines, Source }
import ./splitter { has_no_zero }
import ./survey { Survey }

// A piece this size stays in its core's cache from when it's read until it's done with.
const default_piece_bytes = 1 << 18

// A book whose header has been read.
pub type Book { pieces: Pieces, pub readonly columns: Columns, expected: Expected }

pub fn Book.new(
  source: Source,
  piece_bytes: Size = default_piece_bytes,
  take expected: Expected = Expected {},
) -> Book {
  require piece_bytes > 0

  (header, verdict) = Header.read(source)
  pieces = Pieces(source, header, piece_bytes)
  match verdict {
    :valid(columns) => Book { pieces, columns, expected }
    :invalid(invalid) => {
      // The survey fails if any line isn't UTF-8, which is reported before other problems.
      Survey(pieces).snapshot.confirm()
      fail invalid
    }
  }
}

// Adds each batch to its core's copy of `empty`, with the number of its piece, and returns those
// copies. It fails if the file changes, or at the first bad row, or if its totals don't pass.
pub fn Book.fold<T: Owned + Copy>(
  self,
  wanted: Wanted,
  empty: T,
  add: concurrent fn(edit T, Size, [u8], Batch),
) -> List<T> {
  claim if succeeds { Book.read_rows returned _ }

  // The second pass doesn't begin until the first has ended.
  claim if succeeds {
    after Book.read_rows returned _ { Snapshot.confirm returned _ }
  }

  pass = @read_rows(wanted, empty, add)
  @accept(pass.totals, pass.snapshot, will_reread: false)
  take pass.results
}

// A book whose rows are all valid, and whose totals have passed.
pub type CheckedBook { book: read Book, snapshot: Snapshot }

// Fails at the book's first bad row, or else if its totals don't pass.
pub fn Book.check(self) -> CheckedBook {
  claim if succeeds { Book.read_rows returned _ }

  pass = @read_rows(:nothing, (), (edit _, _, _, _) => {})
  @accept(pass.totals, pass.snapshot, will_reread: true)
  CheckedBook { book: self, snapshot: pass.snapshot }
}

// Passes on each batch, and calls `finish` after the last of each piece. Each core has its own copy
// of `empty`. It fails in place of passing on a piece that has changed.
pub fn CheckedBook.reread<T: Owned + Copy, E: Copy>(
  self,
  wanted: Wanted,
  empty: T,
  add: concurrent fn(edit T, Size, [u8], Batch) fails E,
  finish: concurrent fn(edit T, Size) fails E,
) {
  @snapshot.read_again(empty, (edit state, piece, lines) => {
    @book.each_batch(
      lines,
      wanted,
      (text, batch) => add(edit state, piece, text, batch),
    ) catch InvalidBook(_) {
      fail @book.pieces.source.changed()
    }

    finish(edit state, piece)
  })
}

// Fails if the file has changed, or else if its totals don't pass. A book that will be read again
// anyway is spared a third pass, unless it may be refused or accepted for its totals. A mix of two
// versions could have totals that neither has, even the expected ones.
fn Book.accept(self, totals: Totals, snapshot: Snapshot, will_reread: Bool) {
  if not will_reread or @expected.is_given() or totals.rows == 0 { snapshot.confirm() }
  @expected.check(totals)
}

// What one pass over all of a book's rows found, with a result from each core.
type Pass<T> { results: List<T>, totals: Totals, snapshot: Snapshot }

// Makes a pass over the rows, or fails at the first bad one. It first guesses that every line is a
// row, so that the book can be cut anywhere, and only surveys the book if a piece is then invalid.
fn Book.read_rows<T: Owned + Copy>(
  self,
  wanted: Wanted,
  empty: T,
  add: concurrent fn(edit T, Size, [u8], Batch),
) -> Pass<T> {
  claim if succeeds { Book.read_pieces returned _ }

  // A cut inside a quoted cell leaves a quote open, so if every piece is valid, so were the cuts.
  @read_pieces(@pieces, wanted, empty, add) catch InvalidPiece(_) {
    found = Survey(@pieces)
    @read_pieces(found.whole_rows, wanted, empty, add) catch InvalidPiece(e) {
      found.snapshot.confirm()
      fail InvalidBook { ..e.invalid, line: found.lines_before[e.piece] + e.invalid.line - 1 }
    }
  }
}

// A problem in a piece, on a line that's counted from the one before the piece.
type InvalidPiece { piece: Size, invalid: InvalidBook }

// One core's part of a pass.
type Share<T> { result: T, totals: Totals }

// Makes a pass over the rows, taking each of these pieces to have whole ones.
fn Book.read_pieces<T: Owned + Copy>(
  self,
  take pieces: Pieces,
  wanted: Wanted,
  empty: T,
  add: concurrent fn(edit T, Size, [u8], Batch),
) -> Pass<T> {
  from pieces

  start = Share { result: empty, totals: Totals(@expected) }

  // The premiums can only be added up if they're read.
  needed = if wanted is :nothing and start.totals.cents is not none { :policies } else { wanted }
  (shares, snapshot) = pieces.read(start, (edit share, piece, lines) => {
    @each_batch(lines, needed, (text, batch) => {
      add(edit share.result, piece, text, batch)
      share.totals.add_batch(batch)
    }) catch invalid {
      fail InvalidPiece { piece, invalid }
    }
  })

  var pass = Pass<T> { results: [], totals: Totals(@expected), snapshot }
  for share in take shares {
    pass.totals.add(share.totals)
    pass.results.push(share.result)
  }

  pass
}

// Passes on the rows of a piece. The scanner takes as many as it can, and the splitter the rest.
fn Book.each_batch<E>(self, piece: Lines, wanted: Wanted, add: fn([u8], Batch) fails E) {
  // Whichever of them reads a row, a zero byte fails the piece.
  claim if succeeds { has_no_zero(piece.bytes, piece.size) }

  if not piece.is_padded { return @columns.each_batch(piece.text(), wanted, add) }

  (padded, end) = (piece.bytes, piece.size)
  var scanner = Scanner(), batch = Batch(), at: Size = 1, lines = 0
  while at < end {
    invariant has_no_zero(padded, min(at, end))

    size = scanner.scan(padded[at..], @columns, wanted, edit batch) else {
      return @columns.each_batch(padded[at - 1..end], wanted, add) catch InvalidBook(e) {
        fail InvalidBook { ..e, line: lines + e.line }
      }
    }

    add(padded[at..], batch)
    at += size
    lines += batch.size
  }
}
