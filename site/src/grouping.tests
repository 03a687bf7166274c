import ./source { Source }

fn groupings_of(text: Str) -> List<Grouping> { all_in(dataset.read(Source { text })) }

const stones = """
  Name,Kind,Beach,Finder,a,b,c
  one,slate,North,Ann,1,2,3
  two,chalk,North,Ann,1,,3
  three,flint,South,Ann,2,1,4
  four,slate,South,Ann,3,5,1
  five,flint,North,Ann,4,4,2
  """

test "only columns that put several dots together are groupings, and skipped rows are in none" {
  found = groupings_of(stones)
  expect found.map(grouping => grouping.name) == ["Kind", "Beach"]
  expect found[0].groups == ["flint", "slate"] and found[0].of_dot == [1, 0, 1, 0]
}

fn in_a_line(positions: [F64]) -> List<Point> { positions.map(x => Point { x, y: 0.0 }) }

test "a picture shows the grouping whose members lie together" {
  found = groupings_of(stones)
  expect shown_by(in_a_line([0.0, 5.0, 0.1, 5.1]), found)?.name == "Kind"
  expect shown_by(in_a_line([0.0, 5.0, 5.1, 0.1]), found)?.name == "Beach"
  expect shown_by(in_a_line([0.0, 0.1, 5.0, 5.1]), found) is none
}
