// What a person gives the page: some text, and any choices that they've made about how to read it.
// What they haven't chosen is guessed.
import json { Json }
import ./column
import ./number
import ./sheet { Row }

const rows_to_guess_by = 50

pub data Source {
  text: Text,
  title: Text = "",
  has_header: Bool? = none,
  // Whether to measure the column at each position.
  measured: Map<Int, Bool> = Map(),
}

pub Source is Json

// The position of the row that names the columns. It may be below a title.
pub fn Source.header_among(self, rows: [Row]) -> Int? {
  for top, row in rows {
    below = rows[top + 1..min(top + 1 + rows_to_guess_by, rows.size)]
    if is_title(row, below) { continue }
    return if @has_header else looks_like_names(row, below) { top } else { none }
  }

  none
}

// Serial numbers start out unmeasured. R and pandas write theirs first, under an empty name.
pub fn Source.measures(self, position: Int, header: Str?) -> Bool {
  is_serial =
    header is some(name) and (column.is_serial_number(name) or (position == 0 and name.is_empty()))
  @measured.get(position) else (not is_serial)
}

// A title has one cell, or too few to name the columns of most rows.
fn is_title(row: Row, below: [Row]) -> Bool {
  row.cells.count(cell => not cell.is_empty()) <= 1
    or below.count(other => other.has_cells_past(row.cells.size)) * 2 > below.size
}

// Names are words that stand over numbers. A row that's taken for names is neither a dot nor
// listed, so gaps, or one mistyped number, aren't enough.
fn looks_like_names(first: Row, below: [Row]) -> Bool {
  var columns_of_numbers = 0, words = 0, numbers = 0
  for position, cell in first.cells {
    cells = below.map(row => Text(row.cell(position)))
    notation = column.notation_of(cells, number.mark_of([cell]) else :point) else continue
    columns_of_numbers += 1
    if notation.read(cell) is not none {
      numbers += 1
    } else if not column.is_missing(cell) {
      words += 1
    }
  }

  if columns_of_numbers == 0 {
    return first.cells.all(cell => number.read(cell, :point) is none)
  }

  words >= max(numbers, min(columns_of_numbers, 2))
}
