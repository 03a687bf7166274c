import random
import ./helpers { facing, table_of }
import ./shadow

const stones = """
  Name,Kind,Beach,Finder,a,b,c
  one,slate,North,Ann,1,2,3
  two,chalk,North,Ann,1,,3
  three,flint,South,Ann,2,1,4
  four,slate,South,Ann,3,5,1
  five,flint,North,Ann,4,4,2
  """

test "only columns that put several dots together are groupings, and skipped rows are in none" {
  found = all_in(table_of(stones))
  expect found.map(grouping => grouping.name) == ["Kind", "Beach"]
  expect found[0].groups == ["flint", "slate"] and found[0].of_dot == [1, 0, 1, 0]
}

fn in_a_line(positions: [F64]) -> List<Point> { positions.map(x => Point { x, y: 0.0 }) }

test "a picture shows the grouping whose members lie together" {
  found = all_in(table_of(stones))
  expect shown_by(in_a_line([0.0, 5.0, 0.1, 5.1]), found)?.name == "Kind"
  expect shown_by(in_a_line([0.0, 5.0, 5.1, 0.1]), found)?.name == "Beach"
  expect shown_by(in_a_line([0.0, 0.1, 5.0, 5.1]), found) is none
}

// Each row has a word, and then three numbers, of which the first two are shown.
fn is_sorted(rows: [Text]) -> Bool {
  table = table_of("Kind,x,y,z\n" + rows.join("\n"))
  shown_by(shadow.picture(table.cloud, facing(0, 1, dimensions: 3)), all_in(table)) is not none
}

type Crowd = Int where 100 <= it <= 700
type Few = Int where 1 <= it <= 12
type Copies = Int where 1 <= it <= 3

test "a small group is sorted just if it's several rows with their own clump, however they repeat" (
  crowd: Crowd,
  few: Few,
  has_own_clump: Bool,
  copies: (Copies, Copies),
  seed: Int,
) {
  var rng = random.new(seed), rows = List<Text>()
  for at in 0..crowd + few {
    // Without a clump, the few are in the thick of the crowd.
    (kind, middle, spread, times) = match (at < few, has_own_clump) {
      (true, true) => ("Cowrie", 9.0, 0.3, copies.0)
      (true, false) => ("Cowrie", 0.0, 0.3, copies.0)
      (false, _) => ("Whelk", 0.0, 1.0, copies.1)
    }

    numbers = [middle + spread * rng.normal(), spread * rng.normal(), rng.normal()]
    rows += List.filled(times, "{kind},{numbers.map(value => value.to_fixed(3)).join(",")}")
  }

  rng.shuffle(edit rows)
  if has_own_clump or few < 5 { expect is_sorted(rows) == (has_own_clump and few > 1) }
}

test "words that have nothing to do with the numbers sort nothing, however the rows repeat" (
  crowd: Crowd,
  one_in: Few,
  copies: Copies,
  is_coarse: Bool,
  seed: Int,
) {
  var rng = random.new(seed)
  rows = List.filled_by(crowd, _ => {
    numbers =
      List.filled_by(3, at => rng.normal().to_fixed(if is_coarse and at < 2 { 0 } else { 3 }))
    "{if rng.below(one_in + 1) == 0 { "Cowrie" } else { "Whelk" }},{numbers.join(",")}"
  })

  expect not is_sorted(rows.flat_map(row => List.filled(copies, row)).sorted())
}
