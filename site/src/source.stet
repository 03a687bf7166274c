// What a person gives the page: some text, and two choices about how to read it.
import json { Json }
import ./column
import ./number
import ./sheet { Row }

pub data Source {
  title: Text,
  text: Text,
  has_header: Bool,
  // The positions of columns of numbers that aren't to be measured.
  ignored: List<Int> = [],
}

pub Source is Json

// Makes the choices that the text suggests.
pub fn guess(title: Str, text: Str) -> Source {
  rows = sheet.rows_of(text)
  top = top_of(rows) else return Source { title, text, has_header: true }
  if not looks_like_names(rows[top], rows[top + 1..]) {
    return Source { title, text, has_header: false }
  }

  var ignored = List<Int>()
  for position, name in rows[top].cells {
    if column.is_serial_number(name) { ignored.push(position) }
  }

  Source { title, text, has_header: true, ignored }
}

// The position of the table's first row, below any title.
pub fn top_of(rows: [Row]) -> Int? {
  rows.find_where(row => row.cells.count(cell => not cell.is_empty()) > 1)
}

// Names are words that stand over numbers. One mistyped number doesn't make a row of names.
fn looks_like_names(first: Row, below: [Row]) -> Bool {
  var words = 0, numbers = 0
  for position, cell in first.cells {
    cells = below[..min(below.size, 50)].map(row => Text(row.cell(position)))
    notation = column.notation_of(cells, number.mark_of([cell]) else :point) else continue
    if notation.read(cell) is not none {
      numbers += 1
    } else if not column.is_missing(cell) {
      words += 1
    }
  }

  if words + numbers == 0 {
    return first.cells.all(cell => number.read(cell, :point) is none)
  }

  words >= numbers
}
