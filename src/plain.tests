// The plain way to read a book, whole and on one core, which the tests compare the program with.
import csv
import ./policy { Policy }
import ./rows { Columns, InvalidBook }

pub data Row { id: Text, portfolio: Text, policy: Policy }

pub fn read(bytes: [u8]) -> List<Row> {
  text = bytes.utf8() else {
    line = bytes.split('\n').list().find_where(each => each.utf8() is none) else panic("one isn't")
    fail InvalidBook { line: line + 1, problem: :not_utf8 }
  }

  var reader = csv.named_reader(text, ',') catch e { fail not_csv(e) }
  columns = Columns(reader.names) catch problem { fail InvalidBook { line: reader.line, problem } }

  // A named reader would count the cells before it had looked at all of them.
  reader = csv.reader(text, ',')
  _ = reader.next() catch e { fail not_csv(e) }

  var found = List<Row>()
  while reader.next() catch e { fail not_csv(e) } {
    entry = columns.entry(reader.row) catch problem {
      fail InvalidBook { line: reader.line, problem }
    }

    found.push(Row { id: entry.id, portfolio: entry.portfolio, policy: entry.policy })
  }

  found
}

fn not_csv(e: csv.ParseError) -> InvalidBook {
  InvalidBook { line: e.line, problem: :not_csv(e.kind) }
}
