import random { Rng }
import ./dataset

table Top  | names: List<Text> {
  words    | ["Kind", "Length (mm)", "Width (mm)", "Height (mm)", "Weight (g)"]
  numbers  | ["Kind", "400", "500", "600", "700"]
  serial   | ["Kind", "ID", "Length", "Width", "Height"]
  nameless | []
}

// `ticks` has a choice, or none, for each column.
data Grid { top: Top, names: List<Text>, rows: List<List<Text>>, ticks: List<Bool?> }

fn Grid.new(top: Top, count: Int, edit rng: Rng) -> Grid {
  Grid {
    top,
    names: top.names,
    rows: List.filled_by(count, _ => row_of(5, edit rng)),
    ticks: [none, none, none, none, none],
  }
}

fn row_of(width: Size, edit rng: Rng) -> List<Text> {
  List.filled_by(width, at => if at == 0 { "No {rng.below(1 << 30)}" } else { "{rng.below(1000)}" })
}

fn Grid.text(self) -> Text {
  ([@names] + @rows).filter(cells => not cells.is_empty()).map(cells => cells.join(",")).join("\n")
}

// The text, with a tick or none on the first row as it needs, and the ticks on the columns.
fn Grid.source(self) -> Source {
  var chosen = Source { text: @text(), has_header: @top != :nameless }
  for position, tick in @ticks {
    if tick is some(is_measured) { chosen.measured[position] = is_measured }
  }

  chosen
}

type Change = mend | add | add_many | delete | sort | convert | insert_column

fn Grid.apply(edit self, change: Change, edit rng: Rng) {
  (width, row) = (@ticks.size, rng.below(@rows.size))
  position = 1 + rng.below(width - 1)
  match change {
    :mend => @rows[row][position] = "{rng.below(1000)}"
    :add => @rows.insert(row, row_of(width, edit rng))
    :add_many => @rows += List.filled_by(70, _ => row_of(width, edit rng))
    :delete => _ = @rows.remove(row)
    :sort => @rows.sort_by(cells => Text(cells[position]))
    :convert => @convert(position)
    :insert_column => {
      for edit cells in @rows { cells.insert(position, "{rng.below(1000)}") }
      if not @names.is_empty() { @names.insert(position, "Lip") }
      @ticks.insert(position, none)
    }
  }
}

fn Grid.convert(edit self, position: Int) {
  for edit cells in @rows {
    cells[position] = ((cells[position].to_float() else panic("it's a number")) / 25.4).to_fixed(2)
  }

  if not @names.is_empty() { @names[position] = @names[position].replace("(mm)", "(in)") }
}

type Rows = Int where 6 <= it <= 80

test "each choice stays with its column through any one change" (
  top: Top,
  rows: Rows,
  ticks: [Bool?; 4],
  change: Change,
  seed: Int,
) {
  var rng = random.new(seed)
  var grid = Grid(top, rows, edit rng)
  for at, tick in ticks { grid.ticks[at + 1] = tick }
  chosen = grid.source()
  grid.apply(change, edit rng)
  expect carried(chosen, grid.text()) == grid.source()
}

test "under names, the first row's tick and an unticked column outlast all the changes together" (
  rows: Rows,
  seed: Int,
) {
  var rng = random.new(seed)
  var grid = Grid(each(Top.words, Top.numbers), rows, edit rng)
  grid.ticks[2] = false
  chosen = grid.source()
  for change in Change.all { grid.apply(change, edit rng) }
  for position in 1..grid.ticks.size { grid.convert(position) }
  expect carried(chosen, grid.text()) == grid.source()
}

test "the choices outlast a new unit in every column" (top: Top, rows: Rows, seed: Int) {
  var rng = random.new(seed)
  var grid = Grid(top, rows, edit rng)
  (grid.ticks[1], grid.ticks[3]) = (true, false)
  chosen = grid.source()
  for position in 1..5 { grid.convert(position) }
  expect carried(chosen, grid.text()) == grid.source()
}

test "another table is guessed afresh, whatever was chosen" (
  tops: (Top, Top),
  rows: (Rows, Rows),
  ticks: [Bool?; 4],
  seed: Int,
) {
  var rng = random.new(seed)
  var grid = Grid(tops.0, rows.0, edit rng)
  for at, tick in ticks { grid.ticks[at + 1] = tick }
  text = Grid(tops.1, rows.1, edit rng).text()
  expect carried(grid.source(), text) == Source { text }
}

type Rating = Int where 1 <= it <= 5

// Their columns all hold much the same cells, so nothing but the first row tells them apart.
test "a tick on the first row takes no row from a table of ratings" (
  a: List<[Rating; 3]>,
  b: List<[Rating; 3]>,
) {
  [before, after] =
    [a, b].map(rows => rows.map(row => "{row[0]},{row[1]},{row[2]}")) else panic("there are two")
  text = after.join("\n")
  found = dataset.read(carried(Source { text: before.join("\n"), has_header: true }, text))
  is_an_edit = before.count(row => after.has(row)) * 2 >= before.size - 1
  if before.first() != after.first() and not is_an_edit { expect found.kept.size == b.size }
}
