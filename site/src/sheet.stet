// Splits pasted text into rows of cells.
import csv
import ./number { DecimalMark }

// `line` is where the row starts in the text, counting from 1.
pub data Row { key line: Int, cells: List<Text> }

// A row may leave off its last cells, which are then empty.
pub fn Row.cell(self, column: Int) -> Str { @cells.get(column) else "" }

// Cells may be separated by tabs, commas, semicolons, bars or spaces. A blank line isn't a row.
pub fn rows_of(text: Str) -> List<Row> {
  lines = (text.strip_prefix("\u{feff}") else text).replace("\r\n", "\n").replace("\r", "\n")
  separator = csv.guess_separator(lines)
  if not lines.has(separator) { return split_at_spaces(lines) }
  quoted =
    csv.repair(lines, separator, csv.Leniency { quotes: :allow_stray, trim_around_quotes: true })

  // A quote that's never closed would take all the later rows with it, so then quotes are just
  // text.
  read_quoted(quoted, separator) catch _ { split_at(lines, separator) }
}

// Where the numbers leave it open, semicolons are the sign of a country that writes decimal commas.
pub fn decimal_mark_of(text: Str, rows: [Row]) -> DecimalMark {
  number.mark_of(rows[..min(rows.size, 200)].flat_map(row => row.cells))
    else (if csv.guess_separator(text) == ';' { :comma } else { :point })
}

fn read_quoted(text: Str, separator: csv.Separator) -> List<Row> {
  var rows = List<Row>(), reader = csv.reader(text, separator)
  while reader.next() {
    if reader.row.size == 1 and reader.row[0].is_blank() { continue }
    rows.push(Row { line: reader.line, cells: reader.row.map(cell => Text(cell.trim())) })
  }

  rows
}

fn split_at(text: Str, separator: csv.Separator) -> List<Row> {
  split_lines(text, line => line.split(separator).list().map(cell => Text(cell.trim())))
}

fn split_at_spaces(text: Str) -> List<Row> {
  split_lines(text, line => line.words().list().map(word => Text(word)))
}

fn split_lines(text: Str, cells_of: fn(Str) -> List<Text>) -> List<Row> {
  var rows = List<Row>()
  for index, line in text.lines() {
    if not line.is_blank() { rows.push(Row { line: index + 1, cells: cells_of(line) }) }
  }

  rows
}
