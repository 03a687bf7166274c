import ./dataset
import ./helpers { facing }

// If one of these changes, that sample's saved stations would come back on other rows.
test "each sample has the fingerprint that it's listed with" {
  sample = each(Sample.all)
  expect dataset.read(sample.source()).cloud.fingerprint() == sample.fingerprint
}

fn find_of(id: Int, dials: Size) -> Find {
  view = facing(0, 1, dimensions: dials)
  Find { id, name: "Station {id}", plane: view, start: view }
}

fn ids(finds: [Find]) -> List<Int> { finds.map(find => find.id) }

const shells = Home.sample(:shells)
const reworded = Home.own(Sample.shells.fingerprint)

test "an older shelf that a sample shared goes to both, just once" {
  has_own = each(true, false)
  var shelves = Shelves {}
  shelves.finds[shells.key()] = [find_of(1, 8), find_of(2, 8)]
  shelves.part(has_own)
  shelves.forget(shells, 1)
  shelves.part(true)
  expect ids(shelves.under(shells.key())) == [2]
  expect shelves.waiting_at(reworded).size == if has_own { 2 } else { 0 }
}

test "in older shelves, a station stays forgotten unless that may have been done on a sample" {
  var shelves = Shelves { forgotten: [1, 2, 3] }
  shelves.finds[shells.key()] = [find_of(2, 8)]
  shelves.finds["8-mended"] = [find_of(1, 8), find_of(2, 8)]
  shelves.finds["5-pebbles"] = [find_of(3, 5)]
  shelves.part(true)
  expect ids(shelves.waiting_at(:own("8-mended"))) == [1]
  expect shelves.waiting_at(:own("5-pebbles")).is_empty()
}
