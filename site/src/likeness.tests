import random
import ./helpers { cloud_of, facing, planted_rows }

test "a view doesn't differ from itself, spun, mirrored or nudged" (seed: Int, spin: u8) {
  var rng = random.new(seed)
  cloud = cloud_of(planted_rows(count: 40))
  first = plane.at_random(6, edit rng)
  spun = first.spun(F64(spin))
  mirrored = Plane { across: spun.up, up: spun.across }
  nudged = spun.toward(plane.at_random(6, edit rng), 0.3)
  expect [first, spun, mirrored, nudged].all(other => not differ(cloud, first, other))
}

test "views of other columns differ, even if they share an axis" {
  cloud = cloud_of(planted_rows())
  expect likeness(cloud, facing(0, 1), facing(2, 3)) < 0.02
  expect (likeness(cloud, facing(0, 1), facing(2, 0)) - 0.5).abs() < 0.02
  expect differ(cloud, facing(0, 1), facing(2, 0))
}

test "the same picture from repeated columns doesn't differ" {
  cloud = cloud_of(planted_rows().map(row => [row[0], row[1], row[0] * 25.4, -row[1]]))
  expect not differ(cloud, facing(0, 1, dimensions: 4), facing(2, 3, dimensions: 4))
}
