import ./dataset
import ./helpers { facing, find_of }

// If one of these changes, that sample's saved stations would come back on other rows.
test "each sample has the fingerprint that it's listed with" {
  sample = each(Sample.all)
  expect dataset.read(sample.source()).cloud.fingerprint() == sample.fingerprint
}

fn ids(finds: [Find]) -> List<Int> { finds.map(find => find.id) }

// Views of tables with so many dials. The shells have eight.
const of_eight = facing(0, 1, dimensions: 8)
const of_five = facing(0, 1, dimensions: 5)

const shells = Home.sample(:shells)
const reworded = Home.own(Sample.shells.fingerprint)

test "an older shelf that a sample shared goes to both, just once" {
  has_own = each(true, false)
  var shelves = Shelves {}
  shelves.finds[shells.key()] = [find_of(1, of_eight, of_eight), find_of(2, of_eight, of_eight)]
  shelves.part(has_own)
  shelves.forget(shells, 1)
  shelves.part(true)
  expect ids(shelves.under(shells.key())) == [2]
  expect shelves.waiting_at(reworded).size == if has_own { 2 } else { 0 }
}

test "in older shelves, a station stays forgotten unless that may have been done on a sample" {
  var shelves = Shelves { forgotten: [1, 2, 3] }
  shelves.finds[shells.key()] = [find_of(2, of_eight, of_eight)]
  shelves.finds["8-mended"] = [find_of(1, of_eight, of_eight), find_of(2, of_eight, of_eight)]
  shelves.finds["5-pebbles"] = [find_of(3, of_five, of_five)]
  shelves.part(true)
  expect ids(shelves.waiting_at(:own("8-mended"))) == [1]
  expect shelves.waiting_at(:own("5-pebbles")).is_empty()
}
