import ./helpers { cloud_of, facing, planted_rows }

const ring = facing(0, 1)
const clumps = facing(2, 3)
const static = facing(4, 5)

fn found(id: Int, view: Plane, start: Plane) -> Find {
  Find { id, name: "Station {id}", plane: view, start }
}

test "a find is saved only if it beats its start and is new" {
  var band = Band(cloud_of(planted_rows()), [])
  expect band.offer(found(1, ring, ring)) == :no_better
  expect band.offer(found(2, ring, clumps)) == :no_better
  expect band.offer(found(3, ring, static)) == :saved
  expect band.offer(found(4, ring, static)) == :already_saved
  expect band.offer(found(5, facing(1, 0), static)) == :already_saved
  expect band.offer(found(6, clumps, ring)) == :saved
  expect band.finds().map(find => find.id) == [3, 6]
}

test "stored finds are held to the same rules, and damaged ones are dropped" {
  band = Band(cloud_of(planted_rows()), [
    found(2, facing(0, 1, dimensions: 3), static),
    found(3, Plane { ..ring, up: ring.across }, static),
    found(4, static, ring),
    found(1, ring, static),
    found(5, ring, static),
    found(1, clumps, static),
  ])
  expect band.finds() == [found(1, ring, static)]
  expect band.free_name() == "Station 2"
}

test "a stored find whose starting view is damaged is dropped" {
  start = each(facing(0, 1, dimensions: 3), Plane { ..static, up: static.across })
  expect Band(cloud_of(planted_rows()), [found(1, ring, start)]).stations.is_empty()
}
