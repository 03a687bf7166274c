import ./helpers { cloud_of, facing, planted_rows }

test "a find is saved only if it beats its start and is new" {
  (ring, clumps, static) = (facing(0, 1), facing(2, 3), facing(4, 5))
  var band = Band(cloud_of(planted_rows()))
  expect band.offer(1, "tie", Find { plane: ring, start: ring }) == :no_better
  expect band.offer(2, "worse", Find { plane: ring, start: clumps }) == :no_better
  expect band.offer(3, "ring", Find { plane: ring, start: static }) == :saved
  expect band.offer(4, "again", Find { plane: ring, start: static }) == :already_saved
  expect band.offer(5, "mirrored", Find { plane: facing(1, 0), start: static }) == :already_saved
  expect band.offer(6, "clumps", Find { plane: clumps, start: ring }) == :saved
  expect band.stations.map(station => station.name) == ["ring", "clumps"]
}
