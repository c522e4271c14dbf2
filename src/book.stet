// Reads a book of policies from CSV, a piece at a time on all cores.
//
// A file can be overwritten without a change to its size or time. So before a book is reported or
// refused, it's read again and compared by checksums. If a pass that began after the first had
// ended finds the same bytes, they're what the file held in between, unless a change was undone.
import cores
import ./batch { Batch, Wanted }
import ./control { Expected, Totals }
import ./headers { Header }
import ./rows { Columns, InvalidBook }
import ./scan { Scanner }
import ./source { Lines, Source }

// A piece this size stays in its core's cache from when it's read until it's done with.
const default_piece_bytes = 1 << 18

// Piece number n has the lines that start in `cuts[n]..cuts[n + 1]`. The header is in none of them.
pub type Book {
  source: read Source,
  pub readonly columns: Columns,
  expected: Expected,
  header: Header,
  cuts: List<Size>,
  checksums: List<u64> = [],  // each piece's, once all of them have been found valid
}

// Reads the header, and guesses that every line is a row, so that the rest can be cut anywhere.
pub fn Book.new(
  source: Source,
  piece_bytes: Size = default_piece_bytes,
  take expected: Expected = Expected {},
) -> Book {
  require piece_bytes > 0

  (header, verdict) = Header.read(source)
  pieces = (source.size() - header.size).ceil_div(piece_bytes)
  cuts = List.filled_by(pieces + 1, n => Size(min(header.size + n * piece_bytes, source.size())))
  match verdict {
    :valid(columns) => Book { source, columns, expected, header, cuts }
    :invalid(invalid) => {
      // Text that isn't UTF-8 is reported before any other problem, wherever it is.
      (_, checksums) = survey(source, header, cuts)
      confirm(source, header, cuts, checksums)
      fail invalid
    }
  }
}

// Hands out the pieces in order, each to the first core that's free.
type Dealer { next: Size = 0, end: Size }

fn Dealer.deal(edit self) -> Size? {
  if @next >= @end { return none }
  @next += 1
  @next - 1
}

fn Dealer.stop(edit self) { @end = 0 }

locked port Pieces = Dealer { deal, stop }

type Next = go_on | stop

// Passes each piece's number and lines to `add`, with its core's copy of `empty`, and returns those
// copies. After a `stop`, the other cores finish the pieces that they have.
fn fold_pieces<T: Owned + Copy, E: Copy>(
  source: Source,
  cuts: [Size],
  empty: T,
  add: concurrent fn(edit T, Size, Lines) -> Next fails E,
) -> List<T> {
  with Pieces = Dealer { end: cuts.size - 1 } {
    cores.map(List.filled(min(cores.count(), cuts.size - 1), ()), _ => {
      var total = copy empty, buffer = List<u8>()
      while Pieces.deal() is some(piece) {
        next = source.with_lines(cuts[piece], cuts[piece + 1], edit buffer, lines => {
          add(edit total, piece, lines)
        })

        if next is :stop { Pieces.stop() }
      }

      total
    })
  }
}

// Reads the header and the pieces again, and passes each piece to `add`. It fails at any that
// doesn't have the checksum that it had.
fn read_again<T: Owned + Copy, E: Copy>(
  source: Source,
  header: Header,
  cuts: [Size],
  checksums: [u64],
  empty: T,
  add: concurrent fn(edit T, Size, Lines) fails E,
) {
  require checksums.size == cuts.size - 1

  header.confirm(source)
  _ = fold_pieces(source, cuts, empty, (edit state, piece, lines) => {
    if lines.checksum != checksums[piece] { fail source.changed() }
    add(edit state, piece, lines)
    Next.go_on
  })
}

// Fails unless the file still has the bytes that gave these checksums.
fn confirm(source: Source, header: Header, cuts: [Size], checksums: [u64]) {
  claim if succeeds and source is :file(_, _) { read_again returned _ }

  if source is :file(_, _) {
    read_again(source, header, cuts, checksums, (), (edit _, _, _) => {})
  }
}

// A cut that's between two rows, and the number of lines before it.
data RowBreak { cut: Size, lines_before: Int }

data PieceSurvey { piece: Size, lines: Int, quotes: Int, is_utf8: Bool, checksum: u64 }

// Returns the cuts that aren't inside a quoted cell, and the last, with the checksums of the pieces
// that it read. Fails if the text isn't UTF-8.
fn survey(source: Source, header: Header, cuts: [Size]) -> (List<RowBreak>, List<u64>) {
  by_core = fold_pieces(source, cuts, List<PieceSurvey>(), (edit found, piece, lines) => {
    text = lines.text()
    found.push(PieceSurvey {
      piece,
      lines: if text.is_empty() { 0 } else { rows.valid_lines(text[1..]) },
      quotes: text.count(byte => byte == '"'),
      is_utf8: text.utf8() is not none,
      checksum: lines.checksum,
    })

    Next.go_on
  })

  pieces = by_core.flatten().sorted_by(found => found.piece)
  checksums = pieces.map(found => found.checksum)
  var breaks = List<RowBreak>(), lines_before = header.lines, quotes = 0
  for found in pieces {
    if quotes % 2 == 0 {
      breaks.push(RowBreak { cut: cuts[found.piece], lines_before })
    }

    lines_before += found.lines
    quotes += found.quotes
    if not found.is_utf8 {
      confirm(source, header, cuts, checksums)
      fail InvalidBook { line: lines_before + 1, problem: :not_utf8 }
    }
  }

  (breaks + [RowBreak { cut: source.size(), lines_before }], checksums)
}

// Passes on the rows of a piece. The scanner takes as many as it can, and the splitter the rest.
fn Book.each_batch<E>(self, piece: Lines, wanted: Wanted, add: fn([u8], Batch) fails E) {
  // Whichever of them reads a row, a zero byte fails the piece.
  claim if succeeds { rows.has_no_zero(piece.bytes, piece.size) }

  if not piece.is_padded() { return @columns.each_batch(piece.text(), wanted, add) }

  (padded, end) = (piece.bytes, piece.size)
  var scanner = Scanner(), batch = Batch(), at: Size = 1, lines = 0
  while at < end {
    invariant rows.has_no_zero(padded, min(at, end))

    size = scanner.scan(padded[at..], @columns, wanted, edit batch) else {
      return @columns.each_batch(padded[at - 1..end], wanted, add) catch InvalidBook(e) {
        fail InvalidBook { ..e, line: lines + e.line }
      }
    }

    add(padded[at..], batch)
    at += size
    lines += batch.size
  }
}

// Adds each batch to its core's copy of `empty`, with the number of its piece, and returns those
// copies. It fails if the file changes, or at the first bad row, or if its totals don't pass.
pub fn Book.fold<T: Owned + Copy>(
  edit self,
  wanted: Wanted,
  empty: T,
  add: concurrent fn(edit T, Size, [u8], Batch),
) -> List<T> {
  claim if succeeds { Book.fold_with_totals returned _ }

  // The second pass doesn't begin until the first has ended.
  claim if succeeds {
    after Book.fold_with_totals returned _ { confirm returned _ }
  }

  (results, found) = @fold_with_totals(wanted, empty, add)
  confirm(@source, @header, @cuts, @checksums)
  @expected.check(found)
  results
}

fn Book.fold_with_totals<T: Owned + Copy>(
  edit self,
  wanted: Wanted,
  empty: T,
  add: concurrent fn(edit T, Size, [u8], Batch),
) -> (List<T>, Totals) {
  claim if succeeds { Book.fold_rows returned _ }

  // Adding up the premiums takes time, so without control totals the rows are only counted.
  has_totals = @expected.is_given()
  needed = if has_totals and wanted is :nothing { Wanted.policies } else { wanted }
  parts = @fold_rows(needed, (copy empty, Totals()), (edit part, piece, text, batch) => {
    add(edit part.0, piece, text, batch)
    if has_totals { part.1.add_batch(batch) } else { part.1.count_batch(batch) }
  })

  var results = List<T>(), found = Totals()
  for (own, totals) in take parts {
    results.push(own)
    found.add(totals)
  }

  (results, found)
}

fn Book.fold_rows<T: Owned + Copy>(
  edit self,
  wanted: Wanted,
  empty: T,
  add: concurrent fn(edit T, Size, [u8], Batch),
) -> List<T> {
  claim if succeeds { Book.fold_as_cut returned _ }

  // A cut inside a quoted cell leaves a quote open, so if every piece is valid, so were the cuts.
  return @fold_as_cut(wanted, empty, add) catch InvalidPiece(_) {
    (breaks, checksums) = survey(@source, @header, @cuts)
    first_cuts = replace(edit @cuts, breaks.map(each => each.cut))
    @fold_as_cut(wanted, empty, add) catch InvalidPiece(e) {
      confirm(@source, @header, first_cuts, checksums)
      line = breaks[e.piece].lines_before + e.invalid.line - 1
      fail InvalidBook { line, problem: e.invalid.problem }
    }
  }
}

// A problem in a piece, on a line that's counted from the one before the piece.
type InvalidPiece { piece: Size, invalid: InvalidBook }

// Gathers the pieces' checksums from all cores.
type Recorder { checksums: List<u64> }

fn Recorder.put(edit self, piece: Size, checksum: u64) { @checksums[piece] = checksum }

fn Recorder.take_all(edit self) -> List<u64> { replace(edit @checksums, []) }

locked port Checksums = Recorder { put, take_all }

fn Book.fold_as_cut<T: Owned + Copy>(
  edit self,
  wanted: Wanted,
  empty: T,
  add: concurrent fn(edit T, Size, [u8], Batch),
) -> List<T> {
  no_fault: InvalidPiece? = none
  with Checksums = Recorder { checksums: List.filled(@cuts.size - 1, 0) } {
    start = (copy empty, no_fault)
    outcomes = fold_pieces(@source, @cuts, start, (edit outcome, piece, lines) => {
      Checksums.put(piece, lines.checksum)
      @each_batch(
        lines,
        wanted,
        (text, batch) => add(edit outcome.0, piece, text, batch),
      ) catch invalid {
        outcome.1 = InvalidPiece { piece, invalid }
        return Next.stop
      }

      Next.go_on
    })

    faults = outcomes.filter_map(outcome => outcome.1)
    if faults.min_by(fault => fault.piece) is some(first) { fail first }
    @checksums = Checksums.take_all()

    var totals = List<T>()
    for (total, _) in take outcomes { totals.push(total) }
    totals
  }
}

// Fails at the book's first bad row, or else if its totals don't pass. If it has rows and no
// control totals, it's left to `reread` to find out whether the file has changed.
pub fn Book.check(edit self) {
  claim if succeeds { Book.fold_with_totals returned _ }

  (_, found) = @fold_with_totals(:nothing, (), (edit _, _, _, _) => {})

  // A mix of two versions could have totals that neither has, even the expected ones.
  if @expected.is_given() or found.rows == 0 { confirm(@source, @header, @cuts, @checksums) }
  @expected.check(found)
}

// Reads a book that has been checked, and calls `finish` after the last row of each piece. Each
// core has its own copy of `empty`. It fails in place of passing on a piece that has changed.
pub fn Book.reread<T: Owned + Copy, E: Copy>(
  self,
  wanted: Wanted,
  empty: T,
  add: concurrent fn(edit T, Size, [u8], Batch) fails E,
  finish: concurrent fn(edit T, Size) fails E,
) {
  read_again(@source, @header, @cuts, @checksums, empty, (edit state, piece, lines) => {
    @each_batch(
      lines,
      wanted,
      (text, batch) => add(edit state, piece, text, batch),
    ) catch InvalidBook(_) {
      fail @source.changed()
    }

    finish(edit state, piece)
  })
}
