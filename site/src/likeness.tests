import random
import ./helpers { cloud_of_rows, clouds_of, csv_of, facing, grown_rows, planted_rows, switches_of }

test "a view doesn't differ from itself, spun, mirrored or nudged" (seed: Int, spin: u8) {
  var rng = random.new(seed)
  cloud = cloud_of_rows(planted_rows(count: 40))
  first = plane.at_random(6, edit rng)
  spun = first.spun(F64(spin))
  mirrored = Plane { across: spun.up, up: spun.across }
  nudged = spun.toward(plane.at_random(6, edit rng), 0.3)
  expect [first, spun, mirrored, nudged].all(other => not differ(cloud, first, other))
}

test "views of other columns differ, even if they share an axis" {
  cloud = cloud_of_rows(planted_rows())
  expect likeness(cloud, facing(0, 1), facing(2, 3)) < 0.02
  expect (likeness(cloud, facing(0, 1), facing(2, 0)) - 0.5).abs() < 0.02
  expect differ(cloud, facing(0, 1), facing(2, 0))
}

test "the same picture from repeated columns doesn't differ" {
  cloud = cloud_of_rows(planted_rows().map(row => [row[0], row[1], row[0] * 25.4, -row[1]]))
  expect not differ(cloud, facing(0, 1, dimensions: 4), facing(2, 3, dimensions: 4))
}

// Four corners of a box, whose three columns have nothing to do with each other.
const corners: List<List<F64>> = [
  [0.0, 0.0, 0.0],
  [0.0, 1.0, 1.0],
  [1.0, 0.0, 1.0],
  [1.0, 1.0, 0.0],
]

// All of its first axis can be predicted from columns 0 and 1, and just enough of its second.
fn view_alike_by(share: F64) -> Plane {
  of_up = 2.0 * share - 1.0
  Plane { across: [1.0, 0.0, 0.0], up: [0.0, of_up.sqrt(), (1.0 - of_up).sqrt()] }
}

test "views stop differing where 70% of one can be predicted from the other" {
  (cloud, first) = (cloud_of_rows(corners), facing(0, 1, dimensions: 3))
  expect differ(cloud, first, view_alike_by(0.699))
  expect not differ(cloud, first, view_alike_by(0.701))
}

// What's left of `values` once the best multiple of `known` is taken away.
fn unexplained(values: [F64], known: [F64]) -> Vector {
  vector.mix(values, 1.0, known, -vector.dot(values, known) / vector.dot(known, known))
}

// How much of `dots` a least-squares fit to `known` predicts. This never looks at the correlations.
fn predictable(dots: [Point], known: [Point]) -> F64 {
  (x, known_x) = (dots.map(dot => dot.x), known.map(dot => dot.x))
  y = unexplained(dots.map(dot => dot.y), x)
  known_y = unexplained(known.map(dot => dot.y), known_x)
  var share = 0.0
  for axis in [x, y] {
    missed = unexplained(unexplained(axis, known_x), known_y)
    share += (1.0 - vector.dot(missed, missed) / vector.dot(axis, axis)) / 2.0
  }

  share
}

test "likeness is how much of one shadow the other predicts, in columns that go together" (
  seed: Int,
) {
  var rng = random.new(seed)
  cloud = cloud_of_rows(planted_rows(count: 40).map(row => row[..4].map(value => value + row[5])))
  (a, b) = (plane.at_random(4, edit rng), plane.at_random(4, edit rng))
  share = predictable(shadow.cast(cloud, a), shadow.cast(cloud, b))
  expect (likeness(cloud, a, b) - share).abs() < 1e-6
  expect differ(cloud, a, b) == differ(cloud, b, a)
  if share > 0.7 { expect not differ(cloud, a, b) }
  if share < 0.6 { expect differ(cloud, a, b) }
}

test "a landmark's likeness is how much of one shadow the other predicts, whatever their switches" (
  seed: Int,
  saved: [Bool; 6],
  hunted: [Bool; 6],
) {
  var rng = random.new(seed)
  clouds = clouds_of(csv_of("a,b,c,d,e,f", grown_rows(count: 40)))
  (a, b) = (plane.at_random(6, edit rng), plane.at_random(6, edit rng))
  (of_a, of_b) = (switches_of(saved), switches_of(hunted))
  share = predictable(shadow.cast(clouds.by(of_a).value, a), shadow.cast(clouds.by(of_b).value, b))
  expect (Landmark(clouds, a, of_a, of_b).likeness_to(clouds.by(of_b).value, b) - share).abs()
    < 1e-6
}

// The mistake squashes the rest of its column, so leaning on that column moves only its own dot.
test "a picture doesn't differ from itself with one mistyped number flung to the rim" {
  var rows = planted_rows(count: each(100, 300, 3000))
  rows[7][5] = each(1e4, 1e6)
  cloud = cloud_of_rows(rows)
  leaning = facing(0, 1).with_dial(:up, 5, each(60.0, 75.0))
  expect not differ(cloud, facing(0, 1), leaning)
  expect differ(cloud, facing(2, 3), leaning)
}
