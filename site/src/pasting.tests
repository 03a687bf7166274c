// Draws tables, writes them out as people and programs do, and checks what becomes of each row.
import ./choices
import ./dataset
import ./helpers { table_of }
import ./sheet
import ./source { Source }

table Separator | text: Str {
  comma         | ","
  tab           | "\t"
  semicolon     | ";"
  bar           | "|"
}

table Ending | text: Str {
  unix       | "\n"
  windows    | "\r\n"
  old_mac    | "\r"
}

// The words in a cell are made of these.
table Piece | text: Str {
  word      | "whelk"
  accented  | "Grösse"
  quote     | "\""
  quoted    | "\"big\""
  inches    | "x5\""
  backslash | "\\"
  space     | " "
  comma     | ",and"
  tab       | "\tand"
  semicolon | ";and"
  bar       | "|and"
  new_line  | "\nand"
  paragraph | "\n\nand"
}

type Words = List<Piece> where it.size <= 4
type Measure = number(i16) | gap | not_available | typo
type Place = Int where 0 <= it <= 3

// `mistake` takes the place of one of the numbers.
data Specimen { numbers: [i16; 3], mistake: (Place, Measure)? = none, follows_blank: Bool = false }

// The column of words comes after `words_at` of the three columns of numbers.
data Layout { separator: Separator, ending: Ending, words_at: Place, has_header: Bool }

// The guesses about a table need some rows to go on. These keep the numbers in the majority.
fn with_sound_rows(drawn: [(Text, Specimen)]) -> List<(Text, Specimen)> {
  drawn + List.filled(drawn.size + 1, (Text("cockle"), Specimen { numbers: [3, 7, -2] }))
}

fn Measure.text(self, unit: Str) -> Text {
  match self {
    :number(value) => "{value}{unit}"
    :gap => ""
    :not_available => "NA"
    :typo => "oops"
  }
}

fn Specimen.measures(self) -> List<Measure> {
  List.filled_by(3, i => {
    if @mistake is some((at, measure)) and at % 3 == i { measure } else { :number(@numbers[i]) }
  })
}

fn Specimen.cells(self, words: Str, layout: Layout) -> List<Text> {
  var cells: List<Text> = @measures().map(measure => measure.text(""))
  cells.insert(layout.words_at, words)
  cells
}

// Each row is drawn with its words, and `written` is how a cell goes into the text.
fn expect_every_row(drawn: [(Text, Specimen)], layout: Layout, written: fn(Str) -> Text) {
  var names: List<Text> = ["a", "b", "c"]
  names.insert(layout.words_at, "Kind")
  header = names.map(name => written(name)).join(layout.separator.text) + "\n"
  var text: Text = if layout.has_header { header } else { "" }
  var dots = List<(Int, List<Text>)>(), skipped = List<(Int, List<Text>)>()
  var joined = List<(Int, Int)>()
  for (words, specimen) in with_sound_rows(drawn) {
    if specimen.follows_blank { text += "\n" }
    cells = specimen.cells(words, layout)
    row = (text.bytes.count(byte => byte == '\n') + 1, cells.map(cell => Text(cell.trim())))
    is_complete = specimen.measures().all(measure => measure is :number(_))
    if is_complete { dots.push(row) } else { skipped.push(row) }
    if words.has('\n') {
      joined.push((row.0, row.0 + words.bytes.count(byte => byte == '\n')))
    }

    text += cells.map(cell => written(cell)).join(layout.separator.text) + "\n"
  }

  found = table_of(text.replace("\n", layout.ending.text))
  expect found.kept.map(row => (row.line, row.cells)) == dots
  expect found.skipped.map(row => (row.line, row.cells)) == skipped
  expect found.cloud.points.size == dots.size
  expect found.joined_lines() == joined
}

test "each row that a program wrote is a dot or is listed, whatever its words" (
  drawn: List<(Words, Specimen)>,
  layout: Layout,
  quotes_every_cell: Bool,
) {
  rows = drawn.map(((words, specimen)) => (words.map(piece => Text(piece.text)).join(""), specimen))
  expect_every_row(rows, layout, cell => {
    needs_quotes = cell.has('"') or cell.has('\n') or cell.contains(layout.separator.text)
    if needs_quotes or quotes_every_cell { "\"{cell.replace("\"", "\"\"")}\"" } else { cell }
  })
}

// A line of a note, which is a word or a list of numbers.
type Remark = worn | listing(List<u8>)
type Note = List<Remark> where it.size <= 4

test "a note with lists of numbers in it is one cell" (
  drawn: List<(Note, Specimen)>,
  separator: Separator,
  ending: Ending,
  words_at: Place,
) {
  rows = drawn.map(((note, specimen)) => {
    lines = note.map(remark => match remark {
      :worn => Text("worn")
      :listing(numbers) =>
        numbers.map(each => "{each}").join(if separator == :semicolon { "; " } else { ", " })
    })

    (lines.join("\n"), specimen)
  })

  expect_every_row(rows, Layout { separator, ending, words_at, has_header: true }, cell => {
    if cell.has('\n') or cell.contains(separator.text) { "\"{cell}\"" } else { cell }
  })
}

// Nobody who types a table doubles a quote, or minds leaving one open.
table Typed | text: Str {
  plain     | "whelk"
  nothing   | ""
  ditto     | "\""
  opened    | "\"Big whelk"
  closed    | "whelk\""
  inches    | "x5\" by x2\""
  nickname  | "\"Big\" whelk"
  within    | "the \"big one"
  listing   | "red, white; blue|green"
}

test "each row that a person typed is a dot or is listed, wherever its quotes fall" (
  drawn: List<(Typed, Specimen)>,
  layout: Layout,
  is_spaced: Bool,
) {
  rows =
    drawn.map(((typed, specimen)) => (typed.text.replace(layout.separator.text, " "), specimen))
  expect_every_row(rows, layout, cell => if is_spaced { " {cell}" } else { cell })
}

// A line of a notebook, with up to three columns of words among its three of numbers.
data Entry { dittos: [Bool; 3], measures: [Measure; 3], leaves_off_last: Bool }

fn Entry.cells(self, words_at: [Place], unit: Str) -> List<Text> {
  var cells: List<Text> = @measures.map(measure => measure.text(unit))
  for i, at in words_at {
    cells.insert(at, if @dittos[i] { "\"" } else { "whelk" })
  }

  if @leaves_off_last { cells[..cells.size - 1] } else { cells }
}

type Places = List<Place> where 1 <= it.size <= 3

test "each line of a notebook is a row with its own cells, however many ditto marks it has" (
  entries: List<Entry>,
  words_at: Places,
  separator: Separator,
  is_in_inches: Bool,
) {
  sound = Entry { dittos: [false; 3], measures: [:number(7); 3], leaves_off_last: false }
  rows =
    ([sound] + entries).map(entry => entry.cells(words_at, if is_in_inches { "\"" } else { "" }))
  text = rows.map(cells => cells.join(separator.text)).join("\n")
  expect sheet.rows_of(text).map(row => row.cells) == rows
}

type Few = Int where 0 <= it <= 2

// A row with a number in each of three columns, and then a note, or not, and some empty cells.
data Ragged { has_note: Bool, empties: Few }

test "a row is a dot just if it has no cell too many, or only empty ones that most rows have" (
  drawn: List<Ragged>,
  usual_empties: Few,
  has_notes_column: Bool,
  titles: Few,
  separator: Separator,
) {
  // Notes past the last column stay a minority of the top rows, or the header would be a title.
  plain = Ragged { has_note: false, empties: usual_empties }
  rows = (List.filled(drawn.count(row => row.has_note) + 1, plain) + drawn).map(row => {
    var cells: List<Text> = ["whelk", "4", "7", "2"]
    if row.has_note { cells.push("worn") }
    cells + List.filled(row.empties, Text(""))
  })

  var names: List<Text> = ["Kind", "a", "b", "c"]
  if has_notes_column { names.push("Notes") }
  lines = ([names] + rows).map(cells => cells.join(separator.text))
  found = table_of("Shells\n".repeat(titles) + lines.join("\n"))
  expect found.kept.size + found.skipped.size == titles + rows.size
  for at, cells in rows {
    is_excused = cells[min(names.size, cells.size)..].all(cell => cell.is_empty())
      and rows.count(other => other.size >= cells.size) * 2 > rows.size
    expect found.kept.any(row => row.line == titles + at + 2)
      == (cells.size <= names.size or is_excused)
  }
}

type Names = Int where 3 <= it <= 6

// What may come between a header and its first whole row.
type Spoiled = nothing | cut_short | only_a_name | all_empty | typo

test "under three or more names, ticking the box takes no row of measurements, nor does deleting them" (
  names: Names,
  missing: Few,
  are_numbers: Bool,
  titles: List<Few>,
  first: Spoiled,
  separator: Separator,
) {
  width = names + missing
  header = List.filled_by(names, at => if are_numbers { "{400 + at}" } else { "name {at}" })
  whole = List.filled_by(6, row => List.filled_by(width, at => "{row * (at + 1) % 7}"))
  spoiled: List<List<Text>> = match first {
    :nothing => []
    :cut_short => [whole[0][..2]]
    :only_a_name => [[Text("Whelk")] + List.filled(width - 1, Text(""))]
    :all_empty => [List.filled(width, Text(""))]
    :typo => [[Text("oops")] + whole[0][1..]]
  }

  top = titles[..min(titles.size, 2)].map(more => List.filled(1 + more / 2, Text("Shells")))
  text = (top + [header] + spoiled + whole).map(cells => cells.join(separator.text)).join("\n")
  ticked = Source { text, has_header: true }
  found = dataset.read(ticked)
  expect found.header?.line == if missing == 0 { some(top.size + 1) } else { none }
  expect found.kept.size == whole.size

  bare = whole.map(cells => cells.join(separator.text)).join("\n")
  expect dataset.read(choices.carried(ticked, bare)).kept.size == whole.size
}

table Nothing | text: Str {
  empty       | ""
  dash        | "-"
  unknown     | "NA"
}

test "a column starts out measured just if half of the rows have a number in it, and can be ticked" (
  first: u8,
  rest: List<u8?>,
  nothing: Nothing,
  has_unit: Bool,
  titles: Few,
  tick: Bool?,
) {
  notes = [some(first)] + rest
  lines = notes.map(note => {
    "whelk,4,7,2,"
      + (note.map(count => "{count}{if has_unit { " chips" } else { "" }}") else nothing.text)
  })

  var given = Source { text: "Shells\n".repeat(titles) + "Kind,a,b,c,Notes\n" + lines.join("\n") }
  if tick is some(is_ticked) { given.measured[4] = is_ticked }
  (found, numbers) = (dataset.read(given), notes.count(note => note is not none))
  is_measured = tick else (numbers * 2 >= notes.size)
  expect found.columns[4].role is not :words
  expect (found.columns[4].role is :measured(_)) == is_measured
  expect found.kept.size == if is_measured { numbers } else { notes.size }
}
