// Shares a book's lines among the cores, a piece at a time, and notices if they change.
//
// A file can be overwritten without a change to its size or time. So before a book is reported or
// refused, it's read again and compared by checksums. If a pass that began after the first had
// ended finds the same bytes, they're what the file held in between, unless a change was undone.
import cores
import ./headers { Header }
import ./source { Lines, Source }

// Piece number n has the lines that start in `cuts[n]..cuts[n + 1]`. The header is in none of them.
pub data Pieces { source: read Source, header: Header, cuts: List<Size> }

// Cuts what follows the header into pieces of this size.
pub fn Pieces.new(source: Source, header: Header, piece_bytes: Size) -> Pieces {
  require piece_bytes > 0

  count = (source.size() - header.size).ceil_div(piece_bytes)
  cuts = List.filled_by(count + 1, n => Size(min(header.size + n * piece_bytes, source.size())))
  Pieces { source, header, cuts }
}

fn Pieces.count(self) -> Size { @cuts.size - 1 }

// What a pass over all of the pieces saw, for a later one to be compared with.
pub type Snapshot { pieces: Pieces, checksums: List<u64> } where checksums.size == pieces.count()

// What one core has made of its pieces, or why it stopped.
type Progress<T, E> { result: T, fault: Fault<E>? = none }

type Fault<E> { piece: Size, failure: E }

// Passes each piece's number and lines to `add`, with its core's copy of `empty`, and returns those
// copies. If `add` fails for several pieces, this fails as it did for the earliest.
pub fn Pieces.read<T: Owned + Copy, E: Owned + Copy>(
  take self,
  empty: T,
  add: concurrent fn(edit T, Size, Lines) fails E,
) -> (List<T>, Snapshot) {
  from self

  with Checksums = Recorder { checksums: List.filled(@count(), 0) } {
    by_core = @deal_out(Progress<T, E> { result: empty }, (edit progress, piece, lines) => {
      Checksums.put(piece, lines.checksum)
      add(edit progress.result, piece, lines) catch failure {
        progress.fault = Fault { piece, failure }
        return Next.stop
      }

      Next.go_on
    })

    faults = by_core.filter_map(progress => progress.fault)
    if faults.min_by(fault => fault.piece) is some(first) { fail first.failure }

    var results = List<T>()
    for progress in take by_core { results.push(progress.result) }
    (results, Snapshot { pieces: self, checksums: Checksums.take_all() })
  }
}

// Reads the header and the pieces again, and passes each piece to `add`. It fails at any that
// doesn't have the checksum that it had. Any failure cancels the other cores.
pub fn Snapshot.read_again<T: Owned + Copy, E: Copy>(
  self,
  empty: T,
  add: concurrent fn(edit T, Size, Lines) fails E,
) {
  @pieces.header.confirm(@pieces.source)
  _ = @pieces.deal_out(empty, (edit state, piece, lines) => {
    if lines.checksum != @checksums[piece] { fail @pieces.source.changed() }
    add(edit state, piece, lines)
    Next.go_on
  })
}

// Fails unless the file still has the bytes that were seen.
pub fn Snapshot.confirm(self) {
  claim if succeeds and @pieces.source is :file(_, _) { Snapshot.read_again returned _ }

  if @pieces.source is :file(_, _) {
    @read_again((), (edit _, _, _) => {})
  }
}

type Next = go_on | stop

// Calls `add` for each piece on the first core that's free, and returns each core's copy of
// `empty`. After a `stop`, the other cores finish the pieces that they have.
fn Pieces.deal_out<T: Owned + Copy, E: Copy>(
  self,
  empty: T,
  add: concurrent fn(edit T, Size, Lines) -> Next fails E,
) -> List<T> {
  with Deck = Dealer { end: @count() } {
    cores.map(List.filled(min(cores.count(), @count()), ()), _ => {
      var state = copy empty, buffer = List<u8>()
      while Deck.deal() is some(piece) {
        next = @source.with_lines(@cuts[piece], @cuts[piece + 1], edit buffer, lines => {
          add(edit state, piece, lines)
        })

        if next is :stop { Deck.stop() }
      }

      state
    })
  }
}

// Hands out the pieces' numbers in order.
type Dealer { next: Size = 0, end: Size }

fn Dealer.deal(edit self) -> Size? {
  if @next >= @end { return none }
  @next += 1
  @next - 1
}

fn Dealer.stop(edit self) { @end = 0 }

locked port Deck = Dealer { deal, stop }

// Gathers the pieces' checksums from all cores.
type Recorder { checksums: List<u64> }

fn Recorder.put(edit self, piece: Size, checksum: u64) { @checksums[piece] = checksum }

fn Recorder.take_all(edit self) -> List<u64> { replace(edit @checksums, []) }

locked port Checksums = Recorder { put, take_all }
