// The bytes of a book, which several cores can read at once, each at a place of its own.
import io
import ./batch { padding }

// How far past a piece to read at first, in the hope of reaching the end of its last line.
const lookahead = 256

pub type Source = file(io.File, opened: io.Stat) | memory(List<u8>)

// Opens a file, or standard input if there's no path. What can only be read in order, such as a
// pipe, is held in memory. So is a small file, which is read again if it changes meanwhile.
pub fn open(path: Path?) -> Source {
  // A larger file is left for `read`, which compares it with how it was when it was opened.
  claim before io.File.read_all(_) {
    last io.File.stat returned found and (found.kind is not :file or found.size <= 1 << 16)
  }

  found = if path is some(name) { io.open(name) } else { io.open_stdin() }
  file = take found else return :memory(io.read_stdin())
  opened = file.stat()

  // A file in /proc or /sys misreports its size, as 0 or as one page.
  if opened.kind is :file and opened.size > 1 << 16 { return :file(file, opened) }
  :memory(file.read_all())
}

pub fn Source.size(self) -> Size {
  match self {
    :file(_, opened) => opened.size
    :memory(bytes) => bytes.size
  }
}

pub fn Source.changed(self) -> io.Error {
  :file(file, _) = self else panic("a book in memory can't change")
  file.error(:changed)
}

// Fills `into` with the bytes from `at` on. It fails if the file has changed since it was opened,
// even by growing, since a longer book that's saved over it looks just like rows being appended.
pub fn Source.read(self, at: Size, edit into: [u8]) {
  claim if succeeds and self is :file(_, opened) {
    after io.File.read_at returned _ { io.File.stat returned opened }
  }

  match self {
    :file(file, opened) => {
      size = file.read_at(at, edit into)
      if size < into.size or file.stat() != opened { fail @changed() }
    }
    :memory(bytes) => into.copy_from(bytes[at..at + into.size])
  }
}

// Reads the lines that start in `from..to` into `buffer`, and returns where they are in it, with
// the line feed before them and a batch's padding after. If no line starts there, it's only
// padding.
pub fn Source.read_lines(self, from: Size, to: Size, edit buffer: List<u8>) -> (Size, Size) {
  require 0 < from < to

  origin = from - 1
  last = to - from
  available = @size() - origin
  var filled = min(last + lookahead, available)
  buffer.grow_to(filled + padding, 0)
  @read(origin, edit buffer[..filled])

  start = buffer[..last].find_or_end('\n')
  var end = last + buffer[last..filled].find_or_end('\n')
  while start < last and end == filled and filled < available {
    filled = min(filled + max(filled - last, lookahead), available)
    buffer.grow_to(filled + padding, 0)
    @read(origin + end, edit buffer[end..filled])
    end += buffer[end..filled].find_or_end('\n')
  }

  end = if start == last { start } else { min(end + 1, filled) }
  buffer[end..end + padding].fill(0)
  (start, end + padding)
}
