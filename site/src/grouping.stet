// Sorts the dots into groups by a column that isn't measured, such as their species.
import ./dataset { Dataset }
import ./shadow { Point }

// More colors than this can't be told apart.
pub const most_groups = 8

// `of_dot` has each dot's position in `groups`.
pub data Grouping { key column: Int, name: Text, groups: List<Text>, of_dot: List<Int> }

pub fn all_in(table: Dataset) -> List<Grouping> {
  var found = List<Grouping>()
  for column in table.columns {
    if column.role is :measured(_) { continue }
    cells = table.kept.map(row => Text(row.cell(column.position)))
    groups = Set.of(cells).keys().sorted()
    if groups.size < 2 or groups.size > most_groups or groups.size == cells.size { continue }
    of_dot = cells.map(cell => groups.find(cell) else panic("every cell is in a group"))
    found.push(Grouping { column: column.position, name: column.name, groups, of_dot })
  }

  found
}

// The grouping that a picture keeps apart best, if it keeps any well apart.
pub fn shown_by(dots: [Point], groupings: [Grouping]) -> Grouping? {
  if groupings.is_empty() { return none }
  pairs = neighbors(dots)
  best = try groupings.max_by(grouping => separation(grouping, pairs))
  if separation(best, pairs) > 0.7 { best } else { none }
}

// It's 1 if each dot's nearest neighbor is in its group, and 0 if that's no more so than by luck.
fn separation(grouping: Grouping, pairs: [(Int, Int)]) -> F64 {
  of_dot = grouping.of_dot
  var by_luck = 0.0
  for group in 0..grouping.groups.size {
    by_luck += (F64(of_dot.count(other => other == group)) / F64(of_dot.size)).powi(2)
  }

  agreeing = F64(pairs.count(((a, b)) => of_dot[a] == of_dot[b])) / F64(pairs.size)
  (agreeing - by_luck) / (1.0 - by_luck)
}

// A few hundred of the dots, each with the one that's nearest to it.
fn neighbors(dots: [Point]) -> List<(Int, Int)> {
  count = min(dots.size, 300)
  List.filled_by(count, step => {
    dot = step * dots.size / count
    (dot, shadow.nearest(dots, dots[dot], except: dot) else dot)
  })
}
