// Why a row of the usual shape can be cut without finding all of its commas.
part of scan

// Where the comma after a usual row's premium has to be.
spec fn tail_start(text: [u8], row: Int, cr_size: Int) -> Int {
  layout.line_end(text, row) - cr_size - 22
}

// The row's third cell has from one to eight bytes before its tail.
spec fn is_usual(text: [u8], row: Int, cr_size: Int) -> Bool {
  tail = tail_start(text, row, cr_size)
  layout.line_end(text, row) < text.size
    and 1 <= tail - layout.cell_start(text, row, 2) <= 8
    and layout.cell_end(text, row, 2) >= tail
}

spec fn has_marks(text: [u8], tail: Int) -> Bool {
  0 <= tail
    and tail + 22 <= text.size
    and text[tail] == ','
    and text[tail + 5] == '-'
    and text[tail + 8] == '-'
    and text[tail + 11] == ','
    and text[tail + 16] == '-'
    and text[tail + 19] == '-'
}

spec fn are_marks_clear(differences: [u8; 32]) -> Bool {
  differences[0] == 0
    and differences[5] == 0
    and differences[8] == 0
    and differences[11] == 0
    and differences[16] == 0
    and differences[19] == 0
}

spec fn has_usual_premium(text: [u8], row: Int, cr_size: Int, digits: [u8]) -> Bool {
  first = tail_start(text, row, cr_size) - 8
  0 <= row
    and 8 * row + 8 <= digits.size
    and first + 8 <= text.size
    and (every k in 0..8 {
      digits[8 * row + k]
        == if first + k < layout.cell_start(text, row, 2) { 0 } else { text[first + k] ^ '0' }
    })
}

spec fn has_usual_dates(text: [u8], row: Int, cr_size: Int, digits: [u8]) -> Bool {
  tail = tail_start(text, row, cr_size)
  0 <= row
    and 16 * row + 16 <= digits.size
    and 0 <= tail
    and tail + 22 <= text.size
    and (every k in 0..16 { digits[16 * row + k] == text[tail + tail_digits[k]] ^ '0' })
}

spec fn has_usual_label(text: [u8], row: Int, wanted: Wanted, batch: Batch) -> Bool {
  0 <= row < capacity
    and (wanted is :nothing
      or if usual_columns.of_label(wanted) is some(column) {
        batch.labels[row].start == layout.cell_start(text, row, column)
          and batch.labels[row].start + batch.labels[row].size == layout.cell_end(text, row, column)
      } else {
        batch.labels[row].size == 0
      })
}

proof fn commas_end_cells(text: [u8], row: Int, first: Int, second: Int, tail: Int) {
  spec start = layout.line_start(text, row)

  require start <= first < second < tail <= layout.line_end(text, row)
  require text[first] == ',', text[second] == ','
  require every at in start..tail { at == first or at == second or text[at] != ',' }

  claim layout.cell_start(text, row, 0) == start and layout.cell_end(text, row, 0) == first
  claim layout.cell_start(text, row, 1) == first + 1 and layout.cell_end(text, row, 1) == second
  claim layout.cell_start(text, row, 2) == second + 1 and layout.cell_end(text, row, 2) >= tail
}

// Digits and dashes aren't commas, so the tail is the row's last two cells.
proof fn usual_row_is_cut(text: [u8], row: Int, cr_size: Size, dates: [u8]) {
  spec tail = tail_start(text, row, cr_size)

  require is_usual(text, row, cr_size), has_marks(text, tail)
  require layout.returns_at(text, layout.line_end(text, row)) == cr_size
  require has_usual_dates(text, row, cr_size, dates),
    numerals.has_digits(dates, 16 * row, 16 * row + 16)

  claim layout.has_cells(text, row, 5) and has_dates(text, row, usual_columns, dates)
  claim every column in 0..2 {
    layout.cell_start(text, row, column) <= layout.cell_end(text, row, column)
      and layout.returns_at(text, layout.cell_end(text, row, column)) == 0
  }

  prove every k in 0..16 { '0' <= text[tail + tail_digits[k]] <= '9' } by {
    prove dates[16 * row + k] < 10
  }

  // So these are its dates.
  prove layout.cell_at(text, row, 3) == text[tail + 1..tail + 11]
  prove layout.cell_at(text, row, 4) == text[tail + 12..tail + 22]
}

proof fn usual_premium_is_read(text: [u8], row: Int, cr_size: Int, digits: [u8]) {
  spec tail = tail_start(text, row, cr_size)

  require is_usual(text, row, cr_size), has_marks(text, tail)
  require has_usual_premium(text, row, cr_size, digits),
    numerals.has_digits(digits, 8 * row, 8 * row + 8)

  claim layout.cell_at(text, row, 2).parse_digits(10) is some(premium)
    and premium == numerals.eight_digits(digits, 8 * row)

  written = text[layout.cell_start(text, row, 2)..tail]
  prove layout.cell_at(text, row, 2) == written
  prove every k in 0..8 {
    digits[8 * row + k]
      == if k < 8 - written.size { 0 } else { written[k + written.size - 8] - '0' }
  }

  prove value_of_digits(written, 10) == numerals.eight_digits(digits, 8 * row)
}
