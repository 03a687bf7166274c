// Sorts the dots into groups by a column that isn't measured, such as their species.
import ./dataset { Dataset }
import ./point { Point }

// More colors than this can't be told apart.
pub const most_groups = 8

// This many dots show how well a picture keeps groups apart.
const most_sampled = 300

// Fewer rows than this can be each other's nearest by luck, so they need clear room round them too.
// The screen's radius is 1.
const few_rows = 5
const room = 0.2

// `of_dot` has each dot's position in `groups`.
pub data Grouping {
  key column: Int,
  name: Text,
  groups: List<Text>,
  of_dot: List<Int>,
  // The dots that are evidence. A row that repeats another isn't, and nor is a group's only row.
  witnesses: List<Int>,
}

pub fn all_in(table: Dataset) -> List<Grouping> {
  var found = List<Grouping>(), firsts = List<Int>()
  for column in table.columns {
    if column.role is :measured(_) { continue }
    cells = table.kept.map(row => Text(row.cell(column.position)))
    groups = Set.of(cells).keys().sorted()
    if groups.size < 2 or groups.size > most_groups or groups.size == cells.size { continue }
    of_dot = cells.map(cell => groups.find(cell) else panic("every cell is in a group"))
    if firsts.is_empty() { firsts = firsts_at_each_point(table) }
    witnesses = witnesses_among(of_dot, firsts)
    found.push(Grouping { column: column.position, name: column.name, groups, of_dot, witnesses })
  }

  found
}

// For each dot, the first that has the same numbers.
fn firsts_at_each_point(table: Dataset) -> List<Int> {
  points = table.cloud.points
  var order = List.filled_by(points.size, dot => dot), firsts = copy order
  order.sort_with((a, b) => points[a] < points[b])
  for at in 1..order.size {
    if points[order[at]] == points[order[at - 1]] { firsts[order[at]] = firsts[order[at - 1]] }
  }

  firsts
}

fn witnesses_among(of_dot: [Int], firsts: [Int]) -> List<Int> {
  var seen = Set<(Int, Int)>(), distinct = List<Int>()
  for dot, group in of_dot {
    if seen.add((firsts[dot], group)) { distinct.push(dot) }
  }

  sizes = sizes_among(distinct, of_dot)
  distinct.filter(dot => sizes[of_dot[dot]] > 1)
}

fn sizes_among(dots: [Int], of_dot: [Int]) -> List<Int> {
  List.filled_by(most_groups, group => dots.count(dot => of_dot[dot] == group))
}

// The grouping that a picture keeps apart best, if it keeps any well apart.
pub fn shown_by(dots: [Point], groupings: [Grouping]) -> Grouping? {
  rated = List.filled_by(groupings.size, at => (at, separation(dots, groupings[at])))
  (best, apart) = try rated.max_by(pair => pair.1)
  if apart > 0.7 { groupings[best] } else { none }
}

// It's 1 if each dot's nearest neighbor is in its group, and 0 if that's no more so than by luck.
fn separation(dots: [Point], grouping: Grouping) -> F64 {
  (of_dot, all) = (grouping.of_dot, grouping.witnesses)
  sizes = sizes_among(all, of_dot)

  // A sample of all the dots could miss a small group, so it leaves out the largest. That one's
  // dots are next to the others' as often as theirs are next to it, so those count twice.
  largest = sizes.find(sizes.max() else 0)
  others = all.filter(dot => of_dot[dot] != largest)
  if others.is_empty() { return 0.0 }
  count = min(others.size, most_sampled)
  var mixed = 0.0
  for step in 0..count {
    dot = others[step * others.size / count]
    near = neighbors(dots, dot, all, if sizes[of_dot[dot]] < few_rows { room } else { 0.0 })
    strangers = near.count(other => of_dot[other] != of_dot[dot])
    mixed += F64(strangers + near.count(other => of_dot[other] == largest)) / F64(near.size)
  }

  by_luck = F64(sizes.sum(size => size * (all.size - size))) / F64(all.size)
  1.0 - mixed * F64(others.size) / F64(count) / by_luck
}

// Those of `among` that are within `reach` of a dot, or else all that tie for the nearest.
fn neighbors(dots: [Point], dot: Int, among: [Int], reach: F64) -> List<Int> {
  var found = List<Int>(), least = F64.infinity()
  for other in among {
    (dx, dy) = (dots[other].x - dots[dot].x, dots[other].y - dots[dot].y)
    square = max(dx * dx + dy * dy, reach * reach)
    if other == dot or square > least { continue }
    if square < least { found.clear() }
    least = square
    found.push(other)
  }

  found
}
