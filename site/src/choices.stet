// Decides which of a person's choices still apply once the text that they were made for has
// changed. A column is known by its name and by what it holds, and a table by its columns.
import ./cloud { Cloud }
import ./column
import ./number
import ./outline { Outline }
import ./source { Source }

// This many cells show whether two columns hold the same.
const sample_size = 50

// The new text, with the choices that belong to it. Another table gets none.
pub fn carried(from: Source, text: Str) -> Source {
  claim result.text == text

  if text == from.text { return from }
  var next = Source { text, title: from.title }
  if from.has_header is none and from.measured.is_empty() { return next }
  (before, after) = (Profile(from), Profile(Source { ..from, text }))
  pairs = pair_up(before, after)
  has_most_cells =
    pairs.count(pair => pair.shares_cells or pair.is_converted) * 2 > before.columns.size
  is_same_table = if before.names.is_empty() or after.names.is_empty() {
    has_most_cells
  } else {
    // In a short table, one column can look converted by luck.
    named = pairs.filter(pair => pair.is_named_alike)
    named.size * 2 > before.columns.size
      and (has_most_cells or named.any(pair => pair.shares_cells))
  }

  if not is_same_table { return next }

  // Taking a row for names, or measuring one more column, can cost a row. So those need more.
  if from.has_header != true or has_same_top(before, after) { next.has_header = from.has_header }
  for pair in pairs.sorted_by(pair => pair.after) {
    is_measured = from.measured.get(pair.before) else continue
    if has_most_cells or not is_measured { next.measured[pair.after] = is_measured }
  }

  next
}

// What a table is known by. `names` is empty if it has none. `top` is the same, or else has names
// that are too few.
type Profile { names: List<Text>, top: List<Text>, rows: List<List<Text>>, columns: List<Contents> }

fn Profile.new(from: Source) -> Profile {
  outline = Outline(from)
  names: List<Text> = outline.header?.cells else []
  Profile {
    top: outline.short_header?.row.cells else names,
    names,
    rows: outline.rows.map(row => row.cells),
    columns: List.filled_by(outline.width, position => Contents(outline.cells_at(position))),
  }
}

// Whether the first row is still the one that was marked as names. It may have gained or lost
// columns, or else been mended above much the same rows.
fn has_same_top(before: Profile, after: Profile) -> Bool {
  (were, are) = (before.top.map(first_word), after.top.map(first_word))
  if were.filter(word => are.has(word)) == are or are.filter(word => were.has(word)) == were {
    return true
  }

  rows = Set.of(after.rows)
  before.rows.count(row => rows.has(row)) * 2 > before.rows.size
    and not before.rows.has(after.top)
    and not rows.has(before.top)
}

// What follows it is often a unit, as in "Width (mm)" or "width_mm".
fn first_word(name: Text) -> Text {
  name[..name.bytes.find_where(byte => byte is ' ' | '(' | '[' | '_' | '/') else name.size]
}

// A column's position before and after, and why it's taken for the same one.
data Pair { before: Int, after: Int, is_named_alike: Bool, shares_cells: Bool, is_converted: Bool }

// The likeliest pairs are made first, and each column is in one at most.
fn pair_up(before: Profile, after: Profile) -> List<Pair> {
  var ranked = List<((Bool, Bool, Int, Int), Pair)>()
  for from, was in before.columns {
    for to, now in after.columns {
      (old_name, name) = (before.names.get(from), after.names.get(to))
      is_named_alike = old_name is some(a) and name is some(b) and first_word(a) == first_word(b)
      shared = was.percent_shared_with(now)
      (shares_cells, is_converted) = (shared > 50, was.is_converted_to(now))
      if not (is_named_alike or shares_cells or is_converted) { continue }
      rank =
        (is_named_alike and old_name == name, is_named_alike, max(shared, 50), -(from - to).abs())
      ranked.push(
        (rank, Pair { before: from, after: to, is_named_alike, shares_cells, is_converted })
      )
    }
  }

  var pairs = List<Pair>()
  for (_, pair) in ranked.sorted_by(each => each.0).reversed() {
    if pairs.all(other => other.before != pair.before and other.after != pair.after) {
      pairs.push(pair)
    }
  }

  pairs
}

type Contents {
  rows: Size,
  counts: Map<Text, Int>,
  // Cells from all down the column, and the numbers among them with their unit taken out.
  sample: List<Text>,
  numbers: Cloud,
}

fn Contents.new(cells: [Text]) -> Contents {
  var counts = Map<Text, Int>()
  for cell in cells { counts.get_or_insert(cell, 0) += 1 }
  size = min(cells.size, sample_size)
  sample = List.filled_by(size, step => cells[step * cells.size / size])
  notation = column.notation_of(sample, :point)
  numbers = number.as_whole_numbers(sample.filter_map(cell => notation?.read(cell)))
  Contents { rows: cells.size, counts, sample, numbers: Cloud(numbers.size, [numbers]) }
}

// How many of the shorter column's cells the longer one has too, in any order.
fn Contents.percent_shared_with(self, other: Contents) -> Int {
  if other.rows < @rows { return other.percent_shared_with(self) }
  if @rows == 0 { return 100 }
  @sample.sum(cell => {
    count = @counts.get(cell) else panic("every cell was counted")
    100 * min(other.counts.get(cell) else 0, count) / count
  }) / @sample.size
}

fn Contents.is_converted_to(self, other: Contents) -> Bool {
  @rows == other.rows and not @numbers.points.is_empty() and @numbers.is_near(other.numbers)
}
