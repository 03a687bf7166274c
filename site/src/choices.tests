import random { Rng }
import ./dataset

table Top  | names: List<Text> {
  words    | ["Kind", "Length (mm)", "Width (mm)", "Height (mm)", "Weight (g)"]
  numbers  | ["Kind", "400", "500", "600", "700"]
  serial   | ["Kind", "ID", "Length", "Width", "Height"]
  nameless | []
}

// `ticks` has a choice, or none, for each column.
data Grid { top: Top, names: List<Text>, rows: List<List<Text>>, ticks: List<Bool?> }

fn Grid.new(top: Top, count: Int, edit rng: Rng) -> Grid {
  Grid {
    top,
    names: top.names,
    rows: List.filled_by(count, _ => row_of(5, edit rng)),
    ticks: [none, none, none, none, none],
  }
}

fn row_of(width: Size, edit rng: Rng) -> List<Text> {
  List.filled_by(width, at => if at == 0 { "No {rng.below(1 << 30)}" } else { "{rng.below(1000)}" })
}

fn Grid.text(self) -> Text {
  ([@names] + @rows).filter(cells => not cells.is_empty()).map(cells => cells.join(",")).join("\n")
}

// The text, with a tick or none on the first row as it needs, and the ticks on the columns.
fn Grid.source(self) -> Source {
  var chosen = Source { text: @text(), has_header: @top != :nameless }
  for position, tick in @ticks {
    if tick is some(is_measured) { chosen.measured[position] = is_measured }
  }

  chosen
}

type Change = mend | add | add_many | delete | sort | convert | insert_column

fn Grid.apply(edit self, change: Change, edit rng: Rng) {
  (width, row) = (@ticks.size, rng.below(@rows.size))
  position = 1 + rng.below(width - 1)
  match change {
    :mend => @rows[row][position] = "{rng.below(1000)}"
    :add => @rows.insert(row, row_of(width, edit rng))
    :add_many => @rows += List.filled_by(70, _ => row_of(width, edit rng))
    :delete => _ = @rows.remove(row)
    :sort => @rows.sort_by(cells => Text(cells[position]))
    :convert => @convert(position)
    :insert_column => {
      for edit cells in @rows { cells.insert(position, "{rng.below(1000)}") }
      if not @names.is_empty() { @names.insert(position, "Lip") }
      @ticks.insert(position, none)
    }
  }
}

fn Grid.convert(edit self, position: Int) {
  for edit cells in @rows {
    cells[position] = ((cells[position].to_float() else panic("it's a number")) / 25.4).to_fixed(2)
  }

  if not @names.is_empty() { @names[position] = @names[position].replace("(mm)", "(in)") }
}

type Rows = Int where 6 <= it <= 80

test "each choice stays with its column through any one change" (
  top: Top,
  rows: Rows,
  ticks: [Bool?; 4],
  change: Change,
  seed: Int,
) {
  var rng = random.new(seed)
  var grid = Grid(top, rows, edit rng)
  for at, tick in ticks { grid.ticks[at + 1] = tick }
  chosen = grid.source()
  grid.apply(change, edit rng)
  expect carried(chosen, grid.text()) == grid.source()
}

test "under names, the first row's tick and an unticked column outlast all the changes together" (
  rows: Rows,
  seed: Int,
) {
  var rng = random.new(seed)
  var grid = Grid(each(Top.words, Top.numbers), rows, edit rng)
  grid.ticks[2] = false
  chosen = grid.source()
  for change in Change.all { grid.apply(change, edit rng) }
  for position in 1..grid.ticks.size { grid.convert(position) }
  expect carried(chosen, grid.text()) == grid.source()
}

test "the choices outlast a new unit in every column" (top: Top, rows: Rows, seed: Int) {
  var rng = random.new(seed)
  var grid = Grid(top, rows, edit rng)
  (grid.ticks[1], grid.ticks[3]) = (true, false)
  chosen = grid.source()
  for position in 1..5 { grid.convert(position) }
  expect carried(chosen, grid.text()) == grid.source()
}

fn shares_a_column(a: Grid, b: Grid) -> Bool {
  (short, long) = if a.rows.size <= b.rows.size { (a.rows, b.rows) } else { (b.rows, a.rows) }
  [1, 2, 3, 4].any(
    x => [1, 2, 3, 4].any(
      y => short.count(row => long.any(other => other[y] == row[x])) * 2 > short.size
    )
  )
}

test "another table is guessed afresh, whatever was chosen" (
  tops: (Top, Top),
  rows: (Rows, Rows),
  ticks: [Bool?; 4],
  seed: Int,
) {
  var rng = random.new(seed)
  var grid = Grid(tops.0, rows.0, edit rng)
  for at, tick in ticks { grid.ticks[at + 1] = tick }
  other = Grid(tops.1, rows.1, edit rng)
  found = carried(grid.source(), other.text())
  expect dataset.read(found).kept.size >= other.rows.size

  // This is the rule's limit: under the same names, a column that shares most of its cells by luck.
  is_lookalike =
    grid.names.count(name => other.names.any(each => each.cut(' ').0 == name.cut(' ').0)) > 2
  if not (is_lookalike and shares_a_column(grid, other)) {
    expect found == Source { text: other.text() }
  }
}

type Rating = Int where 1 <= it <= 5

// Their columns all hold much the same cells, so nothing but the first row tells them apart.
test "a tick on the first row takes no row from a table of ratings" (
  a: List<[Rating; 3]>,
  b: List<[Rating; 3]>,
) {
  [before, after] =
    [a, b].map(rows => rows.map(row => "{row[0]},{row[1]},{row[2]}")) else panic("there are two")
  text = after.join("\n")
  found = dataset.read(carried(Source { text: before.join("\n"), has_header: true }, text))
  is_an_edit = before.count(row => after.has(row)) * 2 >= before.size - 1
  if before.first() != after.first() and not is_an_edit { expect found.kept.size == b.size }
}

const cheeses = "Edam,25,2.4,42\nFeta,21,2.9,55\nComte,34,0.8,36"

fn keeps_tick(text: Str) -> Bool {
  carried(Source { text: "Kind,400,500,600\n{cheeses}", has_header: true }, text).has_header == true
}

test keeps_tick {
  "Kind,400,550,600\n{cheeses}\nBrie,28,1.6,48" => true
  "My cheeses\nKind,400,500,600\n{cheeses}" => true
  "Kind;400;600\nEdam;25;42\nFeta;21;55\nComte;34;36" => true
  cheeses                                   => false
  "{cheeses}\nKind,400,500,600"             => false
  "Kind,400,500,9\nKind,400,500,600\n{cheeses}" => false
  ""                                        => false
}

test "a renamed column keeps its tick, and a deleted one gives it to no other" {
  chosen = Source {
    text: "Kind,Fat,Slat,Water\n{cheeses}",
    measured: Map.of([2], at => (at, false)),
  }

  expect carried(chosen, "Kind,Fat,Salt,Water\n{cheeses}").measured == chosen.measured
  expect carried(chosen, "Kind,Fat,Water\nEdam,25,42\nFeta,21,55\nComte,34,36").measured.is_empty()
}

test "measuring ID costs no row of another batch with the same names and serial numbers" {
  chosen = Source {
    text: "ID,a,b,c\n1,5,2,7\n2,1,9,3\n3,4,4,8",
    measured: Map.of([0], at => (at, true)),
  }

  expect dataset.read(
    carried(chosen, "ID,a,b,c\n1,20,31,14\n2,26,37,19\n3,22,30,11\n,25,33,12")
  ).skipped.is_empty()
}

test "one column that goes with another by luck doesn't make two tables the same" {
  var rng = random.new(47)
  chosen = Source {
    text: Grid(:words, 6, edit rng).text(),
    measured: Map.of([1], at => (at, false)),
  }

  expect carried(chosen, Grid(:serial, 6, edit rng).text()).measured.is_empty()
}
