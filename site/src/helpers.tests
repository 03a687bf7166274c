// Tables, clouds and views whose shapes are known, for the other tests.
import big { Integer }
import math { tau }
import random { Rng }
import ./cloud { Cloud }
import ./clouds { Clouds }
import ./dataset { Dataset }
import ./find { Find }
import ./plane { Plane }
import ./samples { Sample }
import ./source { Source }
import ./vector

pub fn cloud_of_columns(columns: [List<Int>]) -> Cloud {
  Cloud(columns[0].size, columns.map(column => column.map(value => Integer.from_int(value))))
}

pub fn cloud_of_rows(rows: [List<F64>]) -> Cloud {
  cloud_of_columns(
    List.filled_by(rows[0].size, column => rows.map(row => (row[column] * 1e6).to_int_clamped()))
  )
}

pub fn table_of(text: Str) -> Dataset { dataset.read(Source { text }) }

pub fn clouds_of(text: Str) -> Clouds { Clouds(table_of(text)) }

// The positions of those that are on.
pub fn switches_of(are_on: [Bool]) -> List<Int> {
  List.filled_by(are_on.size, dial => dial).filter(dial => are_on[dial])
}

// The planted shapes, in columns that have to be by ratio to show them.
pub fn grown_rows(count: Size = 300) -> List<List<F64>> {
  planted_rows(count: count).map(row => row.map(value => 1000.0 * (2.0 * value).exp()))
}

// Columns 0 and 1 make a ring, 2 and 3 make three clumps, and 4 and 5 are static.
pub fn planted_rows(count: Size = 300) -> List<List<F64>> {
  var rng = random.new(1)
  List.filled_by(count, i => {
    on_ring = on_circle(tau * rng.float(), 0.05, edit rng)
    in_clump = on_circle(tau * F64(i % 3) / 3.0, 0.15, edit rng)
    on_ring + in_clump + vector.at_random(2, edit rng)
  })
}

// The views of those three.
pub const ring = facing(0, 1)
pub const clumps = facing(2, 3)
pub const static = facing(4, 5)

// Unrelated bell-shaped columns. Where `is_large`, a row is four spreads larger in the first three.
pub fn bell_rows(
  count: Size,
  columns: Size,
  seed: Int,
  is_large: fn(Int) -> Bool,
) -> List<List<F64>> {
  var rng = random.new(seed)
  List.filled_by(count, row => {
    List.filled_by(
      columns,
      column => rng.normal() + (if column < 3 and is_large(row) { 4.0 } else { 0.0 }),
    )
  })
}

// Adds a yes-or-no column, which changes every `run` rows.
pub fn with_stripes(rows: [List<F64>], run: Int) -> List<List<F64>> {
  List.filled_by(rows.size, row => rows[row] + [F64(row / run % 2)])
}

// 200 rows of five unrelated columns, any of which can be by ratio.
pub fn haze_rows(seed: Int) -> List<List<F64>> {
  bell_rows(200, 5, seed, _ => false).map(row => row.map(z => 30.0 + 3.0 * z))
}

// The haze, and a sixth column that makes two stripes.
pub fn striped_rows(seed: Int) -> List<List<F64>> { with_stripes(haze_rows(seed), 1) }

// Three species that differ only in their proportions, from young to old.
pub fn shells_of_all_ages(seed: Int) -> Text {
  var rng = random.new(seed)
  rows = List.filled_by(210, row => {
    (species, wide, high) =
      [("Whelk", 0.6, 0.4), ("Cone", 0.72, 0.4), ("Olive", 0.66, 0.5)][row / 70]
    size = 30.0 * (rng.normal() / 2.0).exp()
    (width, height) = (wide * size, high * size)
    numbers = [size, width, height, 0.3 * size, size * width * height / 900.0]
    "{species},{numbers.map(n => (n * (1.0 + 0.025 * rng.normal())).to_fixed(2)).join(",")}"
  })

  "Species,Length,Width,Height,Aperture,Weight\n" + rows.join("\n")
}

// The shells of all ages, with each weight rewritten. `rewrite` is given its line too.
pub fn with_weights(rewrite: fn(Int, F64) -> Text) -> List<Text> {
  lines = lines_of(shells_of_all_ages(1))
  List.filled_by(lines.size, at => {
    (rest, last) = lines[at].cut_last(',')
    if last?.to_float() is some(weight) { "{rest},{rewrite(at + 1, weight)}" } else { lines[at] }
  })
}

pub fn seashells() -> Text { Sample.shells.source().text }

// One more of its rows is complete.
pub fn mended_seashells() -> Text { seashells().replace("smudged", "40.0") }

pub const five_shells = """
  Kind,Length,Width,Weight
  Limpet,10,4,10
  Cockle,20,9,1
  Whelk,40,5,1000
  Murex,80,12,100
  Conch,160,7,10000
  """

pub const ribbed_shells = """
  Kind,Length,Width,Ribs
  Limpet,10,4,3
  Cockle,20,9,0
  Whelk,40,5,-2
  Murex,100,12,40
  Conch,0,7,?
  Olive,30,6,8
  """

pub fn lines_of(text: Str) -> List<Text> { text.lines().map(line => Text(line)) }

pub fn csv_of(names: Str, rows: [List<F64>]) -> Text {
  "{names}\n" + rows.map(row => row.map(value => value.to_fixed(2)).join(",")).join("\n")
}

pub fn facing(across: Int, up: Int, dimensions: Size = 6) -> Plane {
  Plane { across: vector.axis(dimensions, across), up: vector.axis(dimensions, up) }
}

pub fn find_of(id: Int, view: Plane, start: Plane) -> Find {
  Find { id, name: "Station {id}", plane: view, start }
}

fn on_circle(angle: F64, noise: F64, edit rng: Rng) -> List<F64> {
  [angle.cos() + noise * rng.normal(), angle.sin() + noise * rng.normal()]
}
