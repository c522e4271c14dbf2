// The bytes of a book, which several cores can read at once, each at a place of its own.
import crc
import io
import ./batch { padding }

// How far past a piece to read at first, in the hope of reaching the end of its last line.
const lookahead = 256

// A small file that differs on each of this many more reads is given up on.
const max_rereads = 4

// `read_checksum` holds this many bytes at a time.
const checksum_chunk = 1 << 16

// Lines of a book in memory aren't copied if they're larger than this, which is more than a piece.
const max_copied_bytes = 1 << 20

pub type Source = file(io.File, opened: io.Stat) | memory(List<u8>)

// Opens a file, or standard input if there's no path. What can only be read in order, such as a
// pipe, is held in memory. So is a small file, which is read again if it changes meanwhile.
pub fn open(path: Path?) -> Source {
  // A larger file is left for `read`, which compares it with how it was when it was opened.
  claim before io.File.read_all(_) {
    last io.File.stat returned found and (found.kind is not :file or found.size <= 1 << 16)
  }

  found = if path is some(name) { io.open(name) } else { io.open_stdin() }
  file = take found else return :memory(io.read_stdin())
  opened = file.stat()
  if opened.kind is not :file { return :memory(file.read_all()) }

  // A file in /proc or /sys misreports its size, as 0 or as one page.
  if opened.size > 1 << 16 { :file(file, opened) } else { :memory(read_settled(file)) }
}

// Even one read can mix two versions of a file, so this goes on until two in a row agree.
fn read_settled(file: io.File) -> List<u8> {
  var earlier = file.read_all()
  for _ in 0..max_rereads {
    later = file.read_all()
    if later == earlier { return later }
    earlier = later
  }

  fail file.error(:changed)
}

pub fn Source.size(self) -> Size {
  match self {
    :file(_, opened) => opened.size
    :memory(bytes) => bytes.size
  }
}

pub fn Source.changed(self) -> io.Error {
  :file(file, _) = self else panic("a book in memory can't change")
  file.error(:changed)
}

// Fills `into` with the bytes from `at` on. It fails if the file has changed since it was opened,
// even by growing, since a longer book that's saved over it looks just like rows being appended.
pub fn Source.read(self, at: Size, edit into: [u8]) {
  claim if succeeds and self is :file(_, opened) {
    after io.File.read_at returned _ { io.File.stat returned opened }
  }

  match self {
    :file(file, opened) => {
      size = file.read_at(at, edit into)
      if size < into.size or file.stat() != opened { fail @changed() }
    }
    :memory(bytes) => into.copy_from(bytes[at..at + into.size])
  }
}

// Returns a checksum to compare a later read with. A book in memory can't change, so it needs none.
pub fn Source.checksum(self, bytes: [u8], so_far: u64 = 0) -> u64 {
  if self is :memory(_) { 0 } else { crc.crc64(so_far, bytes) }
}

// Reads the first `size` bytes, and returns their checksum.
pub fn Source.read_checksum(self, size: Size) -> u64 {
  var buffer = List.filled(min(size, checksum_chunk), u8(0)), so_far = u64(0)
  for at in 0..size by checksum_chunk {
    edit chunk = buffer[..min(size - at, checksum_chunk)]
    @read(at, edit chunk)
    so_far = @checksum(chunk, so_far)
  }

  so_far
}

// Some whole lines with the line feed before them, or else nothing. They're the first `size` bytes,
// and any others are a batch's padding. The checksum covers them, and all that was searched for
// their start.
pub data Lines { bytes: [u8], size: Size, is_padded: Bool, checksum: u64 }
  where bytes.size == size + (if is_padded { padding } else { 0 })
    and (size == 0 or bytes[0] == '\n')

pub fn Lines.text(self) -> [u8] { @bytes[..@size] }

// Passes on the lines that start in `from..to`.
pub fn Source.with_lines<R: Owned, E>(
  self,
  from: Size,
  to: Size,
  edit buffer: List<u8>,
  use: fn(Lines) -> R fails E,
) -> R {
  require 0 < from < to

  lines = @borrow_long_lines(from, to) else {
    (start, end) = @read_lines(from, to, edit buffer)
    checksum = @checksum(buffer[..end])
    Lines { bytes: buffer[start..end + padding], size: end - start, is_padded: true, checksum }
  }

  use(lines)
}

// Returns the lines where they are, if padding them would take a second copy of much of a book
// that's in memory.
fn Source.borrow_long_lines(self, from: Size, to: Size) -> Lines? {
  require 0 < from < to

  :memory(bytes) = self else return none
  start = from - 1 + try bytes[from - 1..to - 1].find('\n')
  end = min(to + bytes[to - 1..].find_or_end('\n'), bytes.size)
  if end - start <= max_copied_bytes { return none }
  text = bytes[start..end]
  Lines { bytes: text, size: text.size, is_padded: false, checksum: @checksum(text) }
}

// Reads the lines into `buffer`, with padding after them, and returns where they start and end.
fn Source.read_lines(self, from: Size, to: Size, edit buffer: List<u8>) -> (Size, Size) {
  require 0 < from < to

  origin = from - 1
  last = to - from
  available = @size() - origin
  var filled = min(last + lookahead, available)
  buffer.grow_to(filled + padding, 0)
  @read(origin, edit buffer[..filled])

  start = buffer[..last].find_or_end('\n')
  var end = last + buffer[last..filled].find_or_end('\n')
  while start < last and end == filled and filled < available {
    filled = min(filled + max(filled - last, lookahead), available)
    buffer.grow_to(filled + padding, 0)
    @read(origin + end, edit buffer[end..filled])
    end += buffer[end..filled].find_or_end('\n')
  }

  end = if start == last { start } else { min(end + 1, filled) }
  buffer[end..end + padding].fill(0)
  (start, end)
}
