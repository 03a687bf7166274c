// What a person gives the page: some text, and any choices that they've made about how to read it.
// What they haven't chosen is guessed.
import json { Json }
import ./column
import ./number
import ./sheet { Row }

pub data Source {
  text: Text,
  title: Text = "",
  has_header: Bool? = none,
  // Whether to measure the column at each position.
  measured: Map<Int, Bool> = Map(),
}

pub Source is Json

// The position of the row that names the columns. It may be below a title.
pub fn Source.header_among(self, rows: [Row]) -> Int? {
  top = try rows.find_where(row => row.cells.count(cell => not cell.is_empty()) > 1)
  if @has_header else looks_like_names(rows[top], rows[top + 1..]) { top } else { none }
}

// Serial numbers start out unmeasured. R and pandas write theirs first, under an empty name.
pub fn Source.measures(self, position: Int, header: Str?) -> Bool {
  is_serial =
    header is some(name) and (column.is_serial_number(name) or (position == 0 and name.is_empty()))
  @measured.get(position) else (not is_serial)
}

// Names are words that stand over numbers. A row that's taken for names is neither a dot nor
// listed, so gaps, or one mistyped number, aren't enough.
fn looks_like_names(first: Row, below: [Row]) -> Bool {
  var columns_of_numbers = 0, words = 0, numbers = 0
  for position, cell in first.cells {
    cells = below[..min(below.size, 50)].map(row => Text(row.cell(position)))
    notation = column.notation_of(cells, number.mark_of([cell]) else :point) else continue
    columns_of_numbers += 1
    if notation.read(cell) is not none {
      numbers += 1
    } else if not column.is_missing(cell) {
      words += 1
    }
  }

  if columns_of_numbers == 0 {
    return first.cells.all(cell => number.read(cell, :point) is none)
  }

  words >= max(numbers, min(columns_of_numbers, 2))
}
