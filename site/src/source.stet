// What a person gives the page: some text, and any choices that they've made about how to read it.
// What they haven't chosen is guessed.
import json { Json }
import ./column
import ./number
import ./sheet { Row }

const rows_to_guess_by = 50

// A table that can be tuned has at least this many columns to name.
const fewest_names = 3

pub data Source {
  text: Text,
  title: Text = "",
  has_header: Bool? = none,
  // Whether to measure the column at each position.
  measured: Map<Int, Bool> = Map(),
}

pub Source is Json

// The position of the row that names the columns. It may be below a title.
pub fn Source.header_among(self, rows: [Row]) -> Int? {
  if @short_header_among(rows) is not none { return none }
  top = try top_of(rows)
  if @has_header else looks_like_names(rows[top], rows_below(rows, top)) { top } else { none }
}

pub data ShortHeader { row: Row, names: Int, columns: Int }

// The line that the person means by the first row, if it has too few names for the measurements
// just below it. Passing over it as a title would take one of those for the names.
pub fn Source.short_header_among(self, rows: [Row]) -> ShortHeader? {
  if @has_header != true { return none }
  top = try top_of(rows)
  if looks_like_names(rows[top], rows_below(rows, top)) { return none }

  // The measurements may begin with spoiled rows, which pass for titles too.
  var found: ShortHeader? = none
  for at, row in reverse rows[..top] {
    (names, columns) = (filled_in(row), columns_in(rows_below(rows, at)))
    if row.cells.size >= columns { continue }
    if names >= fewest_names { found = ShortHeader { row, names, columns } }
    if not row.cells.any(sheet.is_number) { break }
  }

  found
}

// Serial numbers start out unmeasured, and so does a column that would cost most rows their dots. R
// and pandas write their serial numbers first, under an empty name.
pub fn Source.measures(self, position: Int, header: Str?, is_sparse: Bool = false) -> Bool {
  is_serial =
    header is some(name) and (column.is_serial_number(name) or (position == 0 and name.is_empty()))
  @measured.get(position) else (not is_serial and not is_sparse)
}

// The position of the first row that isn't a title. A title has one cell, or too few to name the
// columns of most rows.
fn top_of(rows: [Row]) -> Int? {
  for at, row in rows {
    if filled_in(row) > 1 and row.cells.size >= columns_in(rows_below(rows, at)) { return at }
  }

  none
}

fn rows_below(rows: [Row], at: Int) -> [Row] {
  rows[at + 1..min(at + 1 + rows_to_guess_by, rows.size)]
}

fn filled_in(row: Row) -> Int { row.cells.count(cell => not cell.is_empty()) }

// How far across most of the rows have something written.
fn columns_in(rows: [Row]) -> Int {
  sheet.usual_of(
    rows.map(row => (row.cells.find_last_where(cell => not cell.is_empty()) else -1) + 1)
  )
}

// Names are words that stand over numbers. A row that's taken for names is neither a dot nor
// listed, so gaps, or one mistyped number, aren't enough.
fn looks_like_names(first: Row, below: [Row]) -> Bool {
  var columns_of_numbers = 0, words = 0, numbers = 0
  for position, cell in first.cells {
    cells = below.map(row => Text(row.cell(position)))
    notation = column.notation_of(cells, number.mark_of([cell]) else :point) else continue
    columns_of_numbers += 1
    if notation.read(cell) is not none {
      numbers += 1
    } else if not column.is_missing(cell) {
      words += 1
    }
  }

  if columns_of_numbers == 0 {
    return first.cells.all(cell => number.read(cell, :point) is none)
  }

  words >= max(numbers, min(columns_of_numbers, 2))
}
