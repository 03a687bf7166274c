// Splits pasted text into rows of cells.
import csv
import ./column
import ./number { DecimalMark }

// A table that can be tuned has at least this many numbers in a complete row.
const fewest_numbers = 3

const separators: List<csv.Separator> = ['\t', ';', '|', ',']

// `line` is where the row starts in the text, counting from 1. It ends on a later line only if a
// quoted cell has a line break in it.
pub data Row { key line: Int, last_line: Int, cells: List<Text> }

// A row may leave off its last cells, which are then empty.
pub fn Row.cell(self, position: Int) -> Str { @cells.get(position) else "" }

// Whether it has something in a cell beyond the first `width`.
pub spec fn Row.reaches_past(self, width: Int) -> Bool {
  any position, cell in @cells { position >= width and not cell.is_empty() }
}

fn Row.has_cells_past(self, width: Size) -> Bool {
  claim result == @reaches_past(width)

  @cells.size > width and @cells[width..].any(cell => not cell.is_empty())
}

// A stray separator may have pushed a row's numbers into the wrong columns, and an empty cell off
// its end. So extra cells are only let by if they're empty, and no more than most rows have.
pub fn Row.is_too_long(self, width: Size, usual_cells: Int) -> Bool {
  @has_cells_past(width) or @cells.size > max(width, usual_cells)
}

// The most cells that more than half of the rows have, given how many each has.
pub fn usual_of(cell_counts: [Size]) -> Int {
  claim every cells: Int {
    cells <= 0
      or (cells <= result) == (cell_counts.count(count => count >= cells) * 2 > cell_counts.size)
  }

  var usual = 0
  while cell_counts.count(count => count > usual) * 2 > cell_counts.size { usual += 1 }
  usual
}

pub fn Row.covers(self, line: Int) -> Bool { @line <= line <= @last_line }

// Cells may be separated by tabs, commas, semicolons, bars or spaces. A blank line isn't a row.
pub fn rows_of(text: Str) -> List<Row> {
  // Each line that isn't blank is in just one row.
  claim every at, line in lines_of(text) {
    line.is_blank() or result.count(row => row.covers(at + 1)) == 1
  }

  claim every row in result {
    is_read_from(row, lines_of(text), separator_of(lines_of(text)))
  }

  lines = lines_of(text)
  separator = separator_of(lines)
  var rows = List<Row>(), width: Int? = none, is_at_top = true, at = 0
  while at < lines.size {
    invariant 0 <= at <= lines.size
    invariant every row in rows { row.last_line <= at and is_read_from(row, lines, separator) }
    invariant every done in 0..at {
      lines[done].is_blank() or rows.count(row => row.covers(done + 1)) == 1
    }

    if is_blank(lines[at], separator) {
      at += 1
      continue
    }

    row = row_at(lines, at, separator, width)
    is_at_top = is_at_top and not has_measurements(row.cells)
    if row.cells.size >= max(width else 0, fewest_numbers) and (is_at_top or width is none) {
      width = row.cells.size
    }

    at = row.last_line
    rows.push(row)
  }

  rows
}

// A row's cells come from its own lines, and it has several only between two unpaired quotes.
spec fn is_read_from(row: Row, lines: [Text], separator: csv.Separator?) -> Bool {
  1 <= row.line <= row.last_line <= lines.size
    and if row.line == row.last_line {
      row.cells == cells_in(lines[row.line - 1], separator)
        or (separator is some(byte)
          and has_ditto(lines[row.line - 1], byte)
          and row.cells == split_at(lines[row.line - 1], byte))
    } else {
      has_odd_quote(lines[row.line - 1])
        and has_odd_quote(lines[row.last_line - 1])
        and separator is some(byte)
        and quoted_cells(lines[row.line - 1..row.last_line], byte) is some(cells)
        and row.cells == trimmed(cells)
    }
}

// Where the numbers leave it open, semicolons are the sign of a country that writes decimal commas.
pub fn decimal_mark_of(text: Str, rows: [Row]) -> DecimalMark {
  number.mark_of(rows[..min(rows.size, 200)].flat_map(row => row.cells))
    else (if separator_of(lines_of(text)) == ';' { :comma } else { :point })
}

pub fn lines_of(text: Str) -> List<Text> {
  plain = (text.strip_prefix("\u{feff}") else text).replace("\r\n", "\n").replace("\r", "\n")
  plain.lines().map(line => Text(line))
}

// It's none if the cells are separated by spaces. A stray quote or a decimal comma can mislead the
// guess, so one that yields no measurements gives way to one that does.
fn separator_of(lines: [Text]) -> csv.Separator? {
  guess = csv.guess_separator(lines.join("\n"))
  (candidates, outside) = ([guess] + separators, outside_quotes(lines))
  found = first_to_measure(candidates, outside) else first_to_measure(candidates, lines)
  if found == ',' and spaces_beat_commas(outside) { return none }
  if found is some(separator) { return separator }
  is_spaced = guess == ','
    and lines.any(line => not line.contains(", ") and has_measurements(cells_in(line, none)))
  if is_spaced or not lines.any(line => line.has(guess)) { none } else { guess }
}

// Commas inside numbers can cut a line into numbers too, but they don't cut up the header.
fn spaces_beat_commas(lines: [Text]) -> Bool {
  spaced = fit_of(lines.filter(line => has_commas_only_in_numbers(line)), none)
  spaced.0 > 0 and spaced > fit_of(lines, ',')
}

fn has_commas_only_in_numbers(line: Str) -> Bool {
  not line.contains(", ") and cells_in(line, none).all(word => not word.has(',') or is_number(word))
}

// How many lines a separator cuts into measurements, and how many into enough cells for them.
fn fit_of(lines: [Text], separator: csv.Separator?) -> (Int, Int) {
  rows = lines.map(line => cells_in(line, separator))
  (rows.count(cells => has_measurements(cells)), rows.count(cells => cells.size >= fewest_numbers))
}

fn first_to_measure(candidates: [csv.Separator], lines: [Text]) -> csv.Separator? {
  candidates.first_where(each => lines.any(line => has_measurements(cells_in(line, each))))
}

// The lines that can't be part of a note, whose lists of numbers may look like rows.
fn outside_quotes(lines: [Text]) -> List<Text> {
  var outside = List<Text>(), is_open = false
  for line in lines {
    if has_odd_quote(line) { is_open = not is_open } else if not is_open { outside.push(line) }
  }

  outside
}

// Between tabs, a line of them is a row of empty cells.
fn is_blank(line: Str, separator: csv.Separator?) -> Bool {
  line.is_blank() and not (separator is some(byte) and line.has(byte))
}

// `width` is how many cells the header has, or else the first row, unless this is that row.
fn row_at(lines: [Text], at: Size, separator: csv.Separator?, width: Int?) -> Row {
  require at < lines.size
  claim result.line == at + 1 and is_read_from(result, lines, separator)

  alone = Row { line: at + 1, last_line: at + 1, cells: cells_in(lines[at], separator) }
  byte = separator else return alone
  row = long_row_at(lines, at, byte, width) else alone

  // Programs write whole rows. So if one comes out short, a ditto mark was taken to open a cell.
  if row.cells.size < (width else 0) and has_ditto(lines[at], byte) {
    return Row { line: at + 1, last_line: at + 1, cells: split_at(lines[at], byte) }
  }

  row
}

// Where a line's quotes make no sense, they're just text.
fn cells_in(line: Str, separator: csv.Separator?) -> List<Text> {
  byte = separator else return line.words().list().map(word => Text(word))
  if line.has('"') and quoted_cells([line], byte) is some(cells) { return trimmed(cells) }
  split_at(line, byte)
}

fn split_at(line: Str, separator: csv.Separator) -> List<Text> {
  line.split(separator).list().map(cell => Text(cell.trim()))
}

// A quote that has a cell to itself stands for the cell above.
fn is_ditto(cell: Text) -> Bool { cell == "\"" }

fn has_ditto(line: Str, separator: csv.Separator) -> Bool {
  line.has('"') and split_at(line, separator).any(is_ditto)
}

// The row that starts here, if it runs over several lines. Two stray quotes, such as ditto marks,
// look just like the ends of one cell, and would swallow every row between them.
fn long_row_at(lines: [Text], first: Size, separator: csv.Separator, width: Int?) -> Row? {
  if not has_odd_quote(lines[first]) { return none }
  last = first + 1 + (try lines[first + 1..].find_where(line => has_odd_quote(line)))
  spanned = lines[first..=last]
  cells = try quoted_cells(spanned, separator)
  if hides_rows(spanned, cells, separator, width else cells.size) { return none }
  Row { line: first + 1, last_line: last + 1, cells: trimmed(cells) }
}

// Whether these lines are likelier to be rows of their own than one row with these cells. A wrong
// yes usually shows in the list of skipped rows, where a wrong no would lose a row unseen.
fn hides_rows(lines: [Text], cells: [Text], separator: csv.Separator, width: Int) -> Bool {
  if cells[min(width, cells.size)..].any(cell => not cell.is_blank()) { return true }
  is_whole = cells.size == width and width >= fewest_numbers

  // A program puts no spaces between its cells, so in its rows "10, 12, 14" is only punctuation.
  is_from_a_program = is_whole and not cells.any(cell => is_padded(cell))
  enclosed = cells
    .filter(cell => cell.has('\n'))
    .flat_map(cell => lines_of(cell))
    .filter(line => line.has(separator) and not (is_from_a_program and is_prose(line, separator)))
    .map(line => cells_in(line, separator))
  if enclosed.any(parts => has_measurements(parts)) { return true }

  // A note that begins with a line break has its quote alone too, but encloses no cells.
  (first, last) = (split_at(lines[0], separator), split_at(lines[lines.size - 1], separator))
  has_other_dittos = (first[..first.size - 1] + last[1..]).any(is_ditto)
  is_plain_note = is_whole and enclosed.is_empty() and not has_other_dittos
  if are_marks(first, last) and not is_plain_note { return true }

  // Words with commas may split into as many cells by luck, and may begin or end with a comma.
  lines.count(line => cells_in(line, separator).size == width) >= 2
    and enclosed.any(
      parts => parts.any(is_number) or parts.count(part => column.is_missing(part)) >= 2
    )
}

fn is_padded(cell: Str) -> Bool { cell.starts_with(" ") and not cell.has('\n') }

fn is_prose(line: Str, separator: csv.Separator) -> Bool {
  line.split(separator).list()[1..].all(part => part.starts_with(" "))
}

// Whether a ditto mark on the first line has been paired with another, or with an inch mark.
fn are_marks(first: [Text], last: [Text]) -> Bool {
  first.any(is_ditto)
    and last.any(cell => is_ditto(cell) or (cell.ends_with("\"") and is_number(cell)))
}

// It's none unless the lines are one row, with every quoted cell closed.
fn quoted_cells(lines: [Text], separator: csv.Separator) -> List<Text>? {
  leniency = csv.Leniency { quotes: :allow_stray, trim_around_quotes: true }
  rows = csv.rows(csv.repair(lines.join("\n"), separator, leniency), separator) catch _ {
    return none
  }

  if rows.size == 1 { rows[0] } else { none }
}

fn has_odd_quote(line: Str) -> Bool {
  line.has('"') and line.bytes.count(byte => byte == '"') % 2 == 1
}

fn has_measurements(cells: [Text]) -> Bool {
  cells.size >= fewest_numbers and cells.count(is_number) >= fewest_numbers
}

pub fn is_number(cell: Text) -> Bool {
  DecimalMark.all.any(mark => number.read(cell, mark) is not none)
}

fn trimmed(cells: [Text]) -> List<Text> { cells.map(cell => Text(cell.trim())) }
