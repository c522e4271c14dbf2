import sim

fn expect_same_as_library(text: Str) {
  var splitter = Splitter(text), reader = csv.reader(text, ',')
  loop {
    has_row = reader.next() catch e {
      _ = splitter.next() catch found {
        expect found == InvalidBook { line: e.line, problem: :not_csv(e.kind) }
        return
      }

      panic("lib/csv refuses this text")
    }

    expect splitter.next() == has_row and splitter.line == reader.line
    if not has_row { return }
    cells = List.filled_by(splitter.raw_cells.size, at => splitter.with_text(at, cell => copy cell))
    expect cells == reader.row
  }
}

const letters: List<Text> = ["a", ",", "\"", "\r", "\n"]

test "every short text is split or refused as lib/csv does" {
  size = each(0..=7)
  for number in 0..letters.size.pow(size) {
    parts = List.filled_by(size, at => copy letters[number / letters.size.pow(at) % letters.size])
    expect_same_as_library(parts.join(""))
  }
}

test "so are longer ones" (size: u8) {
  var text = ""
  for _ in 0..size % 32 {
    text.add(sim.one_of(["", "é ", "x".repeat(70), "\"\"", "\"é,\r\n\"\"\n\""]))
    text.add(sim.one_of([",", ",", ",", "\n", "\r\n", "\n\n", sim.one_of(letters)]))
  }

  expect_same_as_library(text)
}

test "a row with too many cells keeps one extra, and is still read to its end" {
  text = ",".repeat(2 * max_columns) + "\"\n\"\nnext"
  var splitter = Splitter(text)
  expect splitter.next() and splitter.raw_cells.size == max_columns + 1
  expect splitter.next() and splitter.raw_cells[0] == "next" and splitter.line == 3
}
