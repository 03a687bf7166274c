// A table that has been read: its columns, the rows that are dots, and the rows that were skipped.
import big { Integer }
import ./cloud { Cloud }
import ./column { Notation, Numbers }
import ./levels
import ./number { DecimalMark, Number }
import ./outline { Outline, ShortHeader }
import ./ratio { Bar, Switches }
import ./sheet { Row }
import ./source { Source }

// With two columns there's only one picture, and nothing to tune.
pub const fewest_dials = 3

pub type Role =
  | measured(Notation)
  // It has numbers, but has been unticked, or is a serial number.
  | ignored
  // It has numbers, but in so few rows that it would cost most their dots. It can still be ticked.
  | mostly_empty
  | words

pub data Column { key position: Int, name: Text, role: Role }

pub type Dataset {
  pub readonly header: Row?,
  pub readonly short_header: ShortHeader? = none,
  pub readonly columns: List<Column>,
  // The measured columns, less any that are the same in every row. These are the cloud's
  // dimensions.
  pub readonly dials: List<Column>,
  // The complete rows. Each is the point at the same position in the cloud.
  pub readonly kept: List<Row>,
  pub readonly skipped: List<Row>,
  // More than half of the rows have at least this many cells.
  usual_cells: Int,
  // With no column by ratio.
  pub readonly cloud: Cloud,
  // For each dial, why it can't be by ratio.
  pub readonly bars: List<Bar?>,
  // Some dial that can be has a largest number at least ten times its smallest.
  pub readonly suggests_ratios: Bool,
}
  claim @cloud.points.size == @kept.size and @cloud.dimensions() == @dials.size
  claim @dials == @columns.filter(column => column.varies_in(@kept))
  claim identical(@cloud, Cloud(@kept.size, measurements_in(@kept, @dials)))
  claim measurements_in(@kept, @dials) returns _
    and Cloud(@kept.size, measurements_in(@kept, @dials)) returns _
  claim @bars.size == @dials.size
  claim every row in @kept { is_complete(row, @columns, @usual_cells) }
  claim every row in @skipped { not is_complete(row, @columns, @usual_cells) }

pub fn read(from: Source) -> Dataset {
  // Each line that isn't blank is in just one place: the header, a dot's row or a skipped row.
  claim every at, line in sheet.lines_of(from.text) {
    line.is_blank() or result.places_of(at + 1) == 1
  }

  claim every row in result.kept + result.skipped { sheet.rows_of(from.text).has(row) }

  outline = Outline(from)
  var found = Dataset(outline.rows, columns_of(outline, from), outline.header)
  prove every line: Int {
    found.kept.count(row => row.covers(line)) + found.skipped.count(row => row.covers(line))
      == outline.rows.count(row => row.covers(line))
  }

  found.short_header = outline.short_header
  found
}

spec fn Dataset.places_of(self, line: Int) -> Int {
  (if @header is some(row) and row.covers(line) { 1 } else { 0 })
    + @kept.count(row => row.covers(line))
    + @skipped.count(row => row.covers(line))
}

pub fn Dataset.new(rows: [Row], columns: List<Column>, header: Row?) -> Dataset {
  claim result.columns == columns and result.header == header

  spec usual = sheet.usual_of(cell_counts_in(rows, header))
  claim result.kept == rows.filter(row => deserves_a_dot(row, columns, usual))
  claim result.skipped == rows.filter(row => not deserves_a_dot(row, columns, usual))

  // No row is lost, and none counts twice.
  claim result.cloud.points.size + result.skipped.size == rows.size

  // Each point comes from its own row.
  claim every dot, row in result.kept {
    every at, dial in result.dials {
      if dial.number_in(row) returns own {
        identical(result.cloud.points[dot][at], position_among(dial.numbers_in(result.kept), own))
      }
    }
  }

  claim every at, dial in result.dials { dial.is_barred_by(result.bars[at], result.kept) }

  // A proof knows nothing of a call until it's told that the call returns.
  claim every column in columns { column.is_worked_out(result.kept) }

  usual_cells = sheet.usual_of(cell_counts_in(rows, header))
  var kept = List<Row>(), skipped = List<Row>()
  for row in rows {
    if is_complete(row, columns, usual_cells) { kept.push(row) } else { skipped.push(row) }
  }

  dials = columns.filter(column => column.varies_in(kept))
  measurements = measurements_in(kept, dials)
  cloud = Cloud(kept.size, measurements)
  bars = bars_of(dials, kept, measurements)
  suggests_ratios = List
    .filled_by(dials.size, at => bars[at] is none and ratio.spans_tenfold(measurements[at]))
    .has(true)
  Dataset { header, columns, dials, cloud, kept, skipped, usual_cells, bars, suggests_ratios }
}

pub fn cell_counts_in(rows: [Row], header: Row?) -> List<Size> {
  rows.filter(row => not is_title(row, header)).map(row => row.cells.size)
}

// A title is listed as skipped, but has no say in what most rows are like.
fn is_title(row: Row, header: Row?) -> Bool { header is some(names) and row.line < names.line }

// Whether `bar` is the right one for the column, or rightly none.
pub spec fn Column.is_barred_by(self, bar: Bar?, rows: [Row]) -> Bool {
  match bar {
    some(:degrees) => @is_in_degrees()
    some(:not_positive(line)) => any first, row in rows {
      row.line == line
        and not @is_positive_in(row)
        and every earlier in rows[..first] { @is_positive_in(earlier) }
    }
    none => not @is_in_degrees() and every row in rows { @is_positive_in(row) }
  }
}

pub spec fn Column.is_positive_in(self, row: Row) -> Bool { @number_in(row).digits.value() > 0 }

fn bars_of(dials: [Column], rows: [Row], measurements: [List<Integer>]) -> List<Bar?> {
  proved require measurements.size == dials.size
  proved require every at, dial in dials {
    measurements[at].size == rows.size and every i, row in rows {
      (measurements[at][i].value() > 0) == dial.is_positive_in(row)
    }
  }

  claim result.size == dials.size
  claim every at, dial in dials { dial.is_barred_by(result[at], rows) }

  List.filled_by(dials.size, at => dials[at].bar_among(rows, measurements[at]))
}

// `values` are the column's numbers in those rows. A degree sign comes first, since mending a
// number wouldn't help.
fn Column.bar_among(self, rows: [Row], values: [Integer]) -> Bar? {
  proved require values.size == rows.size
  proved require every i, row in rows { (values[i].value() > 0) == @is_positive_in(row) }
  claim @is_barred_by(result, rows)

  if @is_in_degrees() { return :degrees }
  :not_positive(rows[try values.find_where(value => value.sign() <= 0)].line)
}

fn Column.is_in_degrees(self) -> Bool {
  ratio.has_degree_sign(@name)
    or (@role is :measured(notation) and ratio.has_degree_sign(notation.unit))
}

pub spec fn Column.is_worked_out(self, rows: [Row]) -> Bool {
  @varies_in(rows) returns _
    and if @varies_in(rows) {
      @numbers_in(rows) returns _
        and number.as_whole_numbers(@numbers_in(rows)) returns _
        and levels.of(number.as_whole_numbers(@numbers_in(rows))) returns _
    } else {
      true
    }
}

// Where a number goes along its column, on the scale that the whole column sets.
spec fn position_among(numbers: [Number], own: Number) -> F64 {
  cloud.position_of(
    own.counted_in(number.smallest_place(numbers)),
    number.as_whole_numbers(numbers),
  )
}

pub fn Dataset.can_be_tuned(self) -> Bool { @dials.size >= fewest_dials }

pub fn Dataset.can_be_by_ratio(self, dial: Int) -> Bool {
  0 <= dial < @bars.size and @bars[dial] is none
}

pub fn Dataset.all_by_ratio(self) -> Switches {
  List.filled_by(@dials.size, dial => dial).filter(dial => @can_be_by_ratio(dial))
}

// Says why a dial can't be by ratio, as the end of a sentence.
pub fn Dataset.reason_against_ratio(self, dial: Int) -> Text? {
  match try @bars[dial] {
    :degrees => "it has a degree sign"
    :not_positive(line) => "line {line} has zero or less"
  }
}

// The first and last line of each row that has several, be it the header, a dot or a skipped row.
pub fn Dataset.joined_lines(self) -> List<(Int, Int)> {
  claim every first: Int {
    every last: Int {
      result.has((first, last))
        == (first < last
          and ((@header is some(top) and top.line == first and top.last_line == last)
            or any row in @kept + @skipped { row.line == first and row.last_line == last }))
    }
  }

  var spans = (@kept + @skipped).map(row => (row.line, row.last_line))
  if @header is some(top) { spans.push((top.line, top.last_line)) }
  spans.filter(span => span.0 < span.1).sorted()
}

// Says what's wrong with a skipped row, so that someone can mend it.
pub fn Dataset.reason_for_skipping(self, row: Row) -> Text {
  if row.is_too_long(@columns.size, @usual_cells) {
    return "It has {row.cells.size} cells, and the table has {@columns.size} columns."
  }

  @columns.filter_map(column => column.complaint_about(row)).join(" ")
}

// A row is complete if it has a number in each measured column, and isn't too long.
fn is_complete(row: Row, columns: [Column], usual_cells: Int) -> Bool {
  claim result == deserves_a_dot(row, columns, usual_cells)

  not row.is_too_long(columns.size, usual_cells) and columns.all(column => column.is_filled_in(row))
}

// README.md's rule, said apart from the code that it checks. Extra cells have to be empty, and no
// more than most rows have.
pub spec fn deserves_a_dot(row: Row, columns: [Column], usual_cells: Int) -> Bool {
  (row.cells.size <= columns.size
      or (not row.reaches_past(columns.size) and row.cells.size <= usual_cells))
    and every column in columns {
      if column.role is :measured(_) { column.reading(row) is not none }
    }
}

fn Column.is_filled_in(self, row: Row) -> Bool {
  @role is not :measured(_) or @reading(row) is not none
}

// The number that a row has in this column, if the column is measured.
pub fn Column.reading(self, row: Row) -> Number? {
  :measured(notation) = @role else return none
  notation.read(row.cell(@position))
}

fn Column.complaint_about(self, row: Row) -> Text? {
  :measured(notation) = @role else return none
  if @is_filled_in(row) { return none }
  cell = row.cell(@position)
  if column.is_missing(cell) { return "{@name} is missing." }
  if number.read(cell, notation.mark) is none {
    return "{@name} is “{cell}”, which isn't a number."
  }

  "{@name} is “{cell}”, which isn't in the same unit as the rest."
}

pub fn Column.varies_in(self, rows: [Row]) -> Bool {
  claim result == (@role is :measured(_) and any row in rows { not @is_same_in(row, rows[0]) })

  @role is :measured(_) and rows.any(row => not @number_in(row).equals(@number_in(rows[0])))
}

pub spec fn Column.is_same_in(self, row: Row, other: Row) -> Bool {
  @reading(row) is some(a) and @reading(other) is some(b) and a.is_same_as(b)
}

pub fn Column.number_in(self, row: Row) -> Number {
  @reading(row) else panic("the row is complete")
}

pub fn Column.numbers_in(self, rows: [Row]) -> List<Number> {
  claim result.size == rows.size
  claim every i, row in rows { result[i] == @number_in(row) }

  rows.map(row => @number_in(row))
}

pub fn measurements_in(rows: [Row], dials: [Column]) -> List<List<Integer>> {
  claim result.size == dials.size
  claim every i, dial in dials { result[i] == number.as_whole_numbers(dial.numbers_in(rows)) }

  dials.map(dial => number.as_whole_numbers(dial.numbers_in(rows)))
}

fn columns_of(outline: Outline, from: Source) -> List<Column> {
  usual_mark = sheet.decimal_mark_of(from.text, outline.rows)
  titles = outline.rows.filter(row => is_title(row, outline.header))
  List.filled_by(outline.width, position => {
    name = outline.header?.cell(position) else ""
    Column {
      position,
      name: if name.is_empty() { "Column {position + 1}" } else { name },
      role: role_of(position, outline, titles, usual_mark, from.measured.get(position)),
    }
  })
}

// `tick` is the person's choice, if they've made one.
fn role_of(
  position: Int,
  outline: Outline,
  titles: [Row],
  usual_mark: DecimalMark,
  tick: Bool?,
) -> Role {
  Numbers { notation, count } =
    column.numbers_among(outline.cells_at(position), usual_mark) else return :words
  if tick is some(is_ticked) {
    return if is_ticked { :measured(notation) } else { :ignored }
  }

  if has_serial_name(position, outline.header) { return :ignored }
  in_titles = titles.count(row => notation.read(row.cell(position)) is not none)
  if (count - in_titles) * 2 < outline.rows.size - titles.size {
    :mostly_empty
  } else {
    :measured(notation)
  }
}

// R and pandas write their serial numbers first, under an empty name.
fn has_serial_name(position: Int, header: read Row?) -> Bool {
  name = header?.cell(position) else return false
  column.is_serial_number(name) or (position == 0 and name.is_empty())
}
