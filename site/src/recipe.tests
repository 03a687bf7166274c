import random
import ./helpers { cloud_of_rows, facing, planted_rows }

const slanted = Plane { across: [-0.6, 0.0, 0.8, 0.0, 0.0], up: [0.0, 0.99, 0.0, 0.0, -0.141067] }

test "a recipe lists the columns that matter, largest first" {
  made = of(slanted)
  expect made.ingredients.map(part => (part.column, part.percent)) == [(1, 49), (2, 32), (0, 18)]
  expect made.rest == 1
}

test "a formula has each weight with its sign" {
  names: List<Text> = ["Length", "Hue", "Width", "Lip", "Gloss"]
  expect terms(slanted, :across, names) == ["−0.60 Length", "+0.80 Width"]
  expect terms(slanted, :across, names, by_ratio: [1, 2]) == ["−0.60 Length", "+0.80 log Width"]
  expect terms(slanted, :up, names) == ["+0.99 Hue"]
}

test "each percent is its column's share, and they never pass 100" (seed: Int) {
  var rng = random.new(seed)
  view = plane.at_random(7, edit rng)
  made = of(view)
  expect made.rest >= 0
  expect made.ingredients.all(
    part => (F64(part.percent) - 100.0 * view.share(part.column)).abs() < 1.0
  )
}

test "tidying undoes any spin or mirroring" (spin: u8) {
  mirrored = each(facing(0, 1), facing(1, 0))
  spun = mirrored.spun(F64(spin))
  expect tidied(cloud_of_rows(planted_rows(count: 60)), spun).distance_to(facing(0, 1)) < 0.1
}
