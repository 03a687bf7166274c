import ./dataset
import ./helpers { facing, find_of, mended_seashells, seashells, table_of }

// If one of these changes, that sample's saved stations would come back on other rows.
test "each sample has the fingerprint that it's listed with" {
  sample = each(Sample.all)
  expect dataset.read(sample.source()).cloud.fingerprint() == sample.fingerprint
}

fn ids(finds: [Find]) -> List<Int> { finds.map(find => find.id) }

// Views of tables with so many dials. The shells have eight.
const of_eight = facing(0, 1, dimensions: 8)
const of_five = facing(0, 1, dimensions: 5)

const shells = Home.sample(:shells)
const reworded = Home.own(Sample.shells.fingerprint)

test "an older shelf that a sample shared goes to both, just once" {
  has_own = each(true, false)
  var shelves = Shelves {}
  shelves.put(shells, [find_of(1, of_eight, of_eight), find_of(2, of_eight, of_eight)])
  shelves.upgrade_old_storage(has_own)
  shelves.forget(shells, 1)
  shelves.upgrade_old_storage(true)
  expect ids(shelves.at(shells)) == [2]
  expect shelves.waiting_at(reworded).size == if has_own { 2 } else { 0 }
}

test "in older shelves, a station stays forgotten unless that may have been done on a sample" {
  var shelves = Shelves { forgotten: [1, 2, 3] }
  shelves.put(shells, [find_of(2, of_eight, of_eight)])
  shelves.put(:own("8-mended"), [find_of(1, of_eight, of_eight), find_of(2, of_eight, of_eight)])
  shelves.put(:own("5-pebbles"), [find_of(3, of_five, of_five)])
  shelves.upgrade_old_storage(true)
  expect ids(shelves.waiting_at(:own("8-mended"))) == [1]
  expect shelves.waiting_at(:own("5-pebbles")).is_empty()
}

// The mended shells are an edit of the sample, and of any table with its numbers.
fn edit_of(home: Home) -> Earlier {
  kin = kinship.between(table_of(seashells()), table_of(mended_seashells()))
    else panic("it's an edit")
  Earlier { home, kin }
}

fn with_ids(wanted: [Int]) -> List<Find> { wanted.map(id => find_of(id, of_eight, of_eight)) }

const mended = Home.own("8-mended")

test "an edit gets each station once, and those that only a sample has come last" {
  var shelves = Shelves()
  shelves.put(shells, with_ids([1, 2, 3]))
  shelves.put(reworded, with_ids([4, 2]))
  shelves.put(mended, with_ids([5, 3]))
  expect ids(shelves.handed_on([edit_of(reworded), edit_of(shells)], mended)) == [4, 2, 3, 5, 1]
}

test "a forgotten station doesn't come back through an edit, until the forgetting is undone" {
  var shelves = Shelves()
  for home in [reworded, mended] { shelves.put(home, with_ids([1, 2])) }
  shelves.forget(reworded, 1)
  expect ids(shelves.handed_on([edit_of(reworded)], mended)) == [2]
  expect ids(shelves.handed_on([], mended)) == [1, 2]
  shelves.unforget(reworded, 1)
  expect ids(shelves.handed_on([edit_of(reworded)], mended)) == [2, 1]
}
