// Finds a book's header, which is its first row and any blank lines before that.
import ./problem { InvalidBook }
import ./rows { Columns }
import ./source { Source }
import ./splitter { Splitter }

const byte_order_mark = "\u{feff}"
const line_breaks = ascii_set("\r\n")

// Where the header ends, in bytes and in lines, and a checksum to compare a later read with.
pub data Header { size: Size, lines: Int, checksum: u64 }

// A header's fault isn't a failure yet, since a later line may have one that's reported first.
pub type Verdict = valid(Columns) | invalid(InvalidBook)

// Fails if the header isn't UTF-8.
pub fn Header.read(source: Source) -> (Header, Verdict) {
  // In a bad book the header may be the whole file, so one that's in memory isn't copied.
  var buffer = List<u8>()
  bytes = if source is :memory(held) {
    held[..header_size(held) else held.size]
  } else {
    read_bytes(source, edit buffer)
    buffer[..]
  }

  header = Header {
    size: bytes.size,
    lines: rows.valid_lines(bytes),
    checksum: source.checksum(bytes),
  }

  text = bytes.utf8() else {
    header.confirm(source)
    fail InvalidBook { line: header.lines + 1, problem: :not_utf8 }
  }

  columns = read_columns(text) catch invalid { return (header, :invalid(invalid)) }
  (header, :valid(columns))
}

// Fails unless a file still begins with this header.
pub fn Header.confirm(self, source: Source) {
  if source is :file(_, _) and source.read_checksum(@size) != @checksum { fail source.changed() }
}

fn read_bytes(source: Source, edit bytes: List<u8>) {
  while bytes.size < source.size() {
    bytes.grow_to(min(max(2 * bytes.size, 256), source.size()), 0)
    source.read(0, edit bytes)
    if header_size(bytes) is some(size) { return bytes.truncate(size) }
  }
}

// Returns none if the first row doesn't end.
fn header_size(bytes: [u8]) -> Size? {
  mark_size = if bytes.starts_with(byte_order_mark) { byte_order_mark.size } else { 0 }
  start = bytes.skip(mark_size, line_breaks)
  start + try first_row_size(bytes[start..])
}

// A row ends with the first line feed that isn't inside quotes. In a bad book that may never come,
// so the search has to be cheap even for the whole file.
fn first_row_size(bytes: [u8]) -> Size? {
  claim never allocates

  var is_quoted = false
  for at, byte in bytes {
    if byte == '"' { is_quoted = not is_quoted }
    if byte == '\n' and not is_quoted { return at + 1 }
  }

  none
}

fn read_columns(text: Str) -> Columns {
  var splitter = Splitter(text.trim_prefix(byte_order_mark))
  _ = splitter.next()

  // No column's name has a quote, so a heading is taken, and quoted in a message, as it's written.
  Columns(splitter.raw_cells) catch problem { fail InvalidBook { line: splitter.line, problem } }
}
