// A table's outline: which row names its columns, which rows are left, and how wide it is.
import ./column
import ./number
import ./sheet { Row }
import ./source { Source }

const rows_to_guess_by = 50

// A table that can be tuned has at least this many columns to name.
const fewest_names = 3

pub type Outline {
  // The row that names the columns. It may be below a title.
  pub readonly header: Row?,
  // Why there's no header, though the person says that there is one.
  pub readonly short_header: ShortHeader?,
  // Every row but the header, with any title among them.
  pub readonly rows: List<Row>,
  // How many columns there are: as many as the header has cells, or else the commonest number.
  pub readonly width: Int,
}

pub data ShortHeader { row: Row, names: Int, columns: Int }

pub fn Outline.new(from: Source) -> Outline {
  // Each row of the text is the header or one of the others, and not both.
  claim every line: Int {
    (if result.header is some(top) and top.covers(line) { 1 } else { 0 })
        + result.rows.count(row => row.covers(line))
      == sheet.rows_of(from.text).count(row => row.covers(line))
  }

  claim every row in result.rows { sheet.rows_of(from.text).has(row) }

  var rows = sheet.rows_of(from.text)
  short_header = if from.has_header == true { short_header_among(rows) } else { none }
  var header: Row? = none
  if short_header is none and header_among(rows, from.has_header) is some(top) {
    header = rows.remove(top)
  }

  width = header?.cells.size else (column.commonest(rows.map(row => row.cells.size)) else 0)
  Outline { header, short_header, rows, width }
}

// What each row has in one column.
pub fn Outline.cells_at(self, position: Int) -> List<Text> {
  @rows.map(row => Text(row.cell(position)))
}

// The header's position. `has_header` is the person's choice, if they've made one.
fn header_among(rows: [Row], has_header: Bool?) -> Int? {
  top = try top_of(rows)
  if has_header else looks_like_names(rows[top], rows_below(rows, top)) { top } else { none }
}

// The line that the person means by the first row, if it has too few names for the measurements
// just below it. Passing over it as a title would take one of those for the names.
fn short_header_among(rows: [Row]) -> ShortHeader? {
  top = try top_of(rows)
  if looks_like_names(rows[top], rows_below(rows, top)) { return none }

  // The measurements may begin with spoiled rows, which pass for titles too.
  var found: ShortHeader? = none
  for at, row in reverse rows[..top] {
    (names, columns) = (filled_in(row), columns_in(rows_below(rows, at)))
    if row.cells.size >= columns { continue }
    if names >= fewest_names { found = ShortHeader { row, names, columns } }
    if not row.cells.any(sheet.is_number) { break }
  }

  found
}

// The position of the first row that isn't a title. A title has one cell, or too few to name the
// columns of most rows.
fn top_of(rows: [Row]) -> Int? {
  for at, row in rows {
    if filled_in(row) > 1 and row.cells.size >= columns_in(rows_below(rows, at)) { return at }
  }

  none
}

fn rows_below(rows: [Row], at: Int) -> [Row] {
  rows[at + 1..min(at + 1 + rows_to_guess_by, rows.size)]
}

fn filled_in(row: Row) -> Int { row.cells.count(cell => not cell.is_empty()) }

// How far across most of the rows have something written.
fn columns_in(rows: [Row]) -> Int {
  sheet.usual_of(
    rows.map(row => (row.cells.find_last_where(cell => not cell.is_empty()) else -1) + 1)
  )
}

// Names are words that stand over numbers. A row that's taken for names is neither a dot nor
// listed, so gaps, or one mistyped number, aren't enough.
fn looks_like_names(first: Row, below: [Row]) -> Bool {
  var columns_of_numbers = 0, words = 0, numbers = 0
  for position, cell in first.cells {
    cells = below.map(row => Text(row.cell(position)))
    notation = column.notation_of(cells, number.mark_of([cell]) else :point) else continue
    columns_of_numbers += 1
    if notation.read(cell) is not none {
      numbers += 1
    } else if not column.is_missing(cell) {
      words += 1
    }
  }

  if columns_of_numbers == 0 {
    return first.cells.all(cell => number.read(cell, :point) is none)
  }

  words >= max(numbers, min(columns_of_numbers, 2))
}
