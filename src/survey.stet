// Counts the quotes and lines of a whole book, to find where it can be cut between rows.
import ./pieces { Pieces, Snapshot }
import ./problem { InvalidBook }
import ./rows

pub data Survey {
  whole_rows: Pieces,       // the pieces, joined wherever a cut was inside a quoted cell
  lines_before: List<Int>,  // for each of those, how many of the book's lines come before it
  snapshot: Snapshot,
}

data Counts { piece: Size, lines: Int, quotes: Int, is_utf8: Bool }

// Fails if the text isn't UTF-8.
pub fn Survey.new(pieces: Pieces) -> Survey {
  (by_core, snapshot) = pieces.read(List<Counts>(), (edit found, piece, lines) => {
    text = lines.text()
    found.push(Counts {
      piece,
      lines: if text.is_empty() { 0 } else { rows.valid_lines(text[1..]) },
      quotes: text.count(byte => byte == '"'),
      is_utf8: text.utf8() is not none,
    })
  })

  var cuts = List<Size>(), lines_before = List<Int>(), lines = pieces.header.lines, quotes = 0
  for counts in by_core.flatten().sorted_by(counts => counts.piece) {
    if quotes % 2 == 0 {
      cuts.push(pieces.cuts[counts.piece])
      lines_before.push(lines)
    }

    lines += counts.lines
    quotes += counts.quotes
    if not counts.is_utf8 {
      snapshot.confirm()
      fail InvalidBook { line: lines + 1, problem: :not_utf8 }
    }
  }

  cuts.push(pieces.source.size())
  Survey { whole_rows: Pieces { ..pieces, cuts }, lines_before, snapshot }
}
