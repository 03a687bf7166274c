// Tells whether one table is another in a new state, and if so where its views and dots have gone.
import ./dataset { Column, Dataset }
import ./plane { Plane }
import ./ratio { Switches }
import ./vector

pub type Kinship {
  // The rows are in the same order, and their numbers have at most changed a little or in unit.
  pub readonly is_near: Bool,
  // More than half of each table's complete rows are in the other.
  is_edit: Bool,
  // For each dial, which dial it was. An edit can make a column start to vary, or stop.
  former_dials: List<Int?>,
  former_dimensions: Size,
}

// It's none for two tables that have nothing to do with each other.
pub fn between(before: Dataset, after: Dataset) -> Kinship? {
  (is_near, is_edit) = (before.cloud.is_near(after.cloud), shares_most_rows(before, after))
  if not is_near and not is_edit { return none }
  former_dimensions = before.dials.size
  former_dials = if is_near {
    List.filled_by(former_dimensions, dial => some(dial))
  } else {
    (were, are) = (measured_in(before), measured_in(after))
    after.dials.map(dial => before.dials.find(were[try are.find(dial)]))
  }

  Kinship { is_near, is_edit, former_dials, former_dimensions }
}

// The same angle on the new table, with no weight on a new dial. It's none if `view` is damaged.
pub fn Kinship.carry(self, view: Plane) -> Plane? {
  if not view.fits(@former_dimensions) { return none }
  if @former_dials == List.filled_by(@former_dimensions, dial => some(dial)) { return view }
  plane.through(@weights_from(view.across), @weights_from(view.up))
}

// Each switch stays with its column. A new dial's is on only if it's among `waiting`.
pub fn Kinship.carry_switches(self, by_ratio: [Int], waiting: [Int] = []) -> Switches {
  List.filled_by(@former_dials.size, dial => dial).filter(dial => {
    if @former_dials[dial] is some(former) { by_ratio.has(former) } else { waiting.has(dial) }
  })
}

fn Kinship.weights_from(self, direction: [F64]) -> vector.Vector {
  @former_dials.map(former => if former is some(dial) { direction[dial] } else { 0.0 })
}

// Where a dot's row is now, unless it has changed or gone. A row is known by its measured numbers,
// and its other cells only tell twins apart.
pub fn Kinship.follow(self, dot: Int, before: Dataset, after: Dataset) -> Int? {
  if not @is_edit { return dot }
  words = words_in(before, dot)
  if @is_near and before.cloud.is_near_at(dot, after.cloud) and words_in(after, dot) == words {
    return dot
  }

  (were, are) = (numbers_in(before), numbers_in(after))
  twins = List.filled_by(are.size, at => at).filter(at => are[at] == were[dot])
  if twins is [only] and were.count(numbers => numbers == were[dot]) == 1 { return only }
  twins.first_where(at => words_in(after, at) == words)
}

fn shares_most_rows(a: Dataset, b: Dataset) -> Bool {
  measured_in(a).size == measured_in(b).size and are_mostly_shared(numbers_in(a), numbers_in(b))
}

fn are_mostly_shared(a: [Text], b: [Text]) -> Bool {
  claim result
    == (a.count(row => b.has(row)) * 2 > a.size and b.count(row => a.has(row)) * 2 > b.size)

  (in_a, in_b) = (Set.of(a), Set.of(b))
  a.count(row => in_b.has(row)) * 2 > a.size and b.count(row => in_a.has(row)) * 2 > b.size
}

fn measured_in(table: Dataset) -> List<Column> {
  table.columns.filter(column => column.role is :measured(_))
}

// Each complete row's measured numbers, written so that equal numbers look the same.
fn numbers_in(table: Dataset) -> List<Text> {
  measured = measured_in(table)
  table.kept.map(row => measured.map(column => column.number_in(row).spelling()).join(" "))
}

fn words_in(table: Dataset, dot: Int) -> List<Text> {
  table.columns
    .filter(column => column.role is not :measured(_))
    .map(column => Text(table.kept[dot].cell(column.position)))
}
