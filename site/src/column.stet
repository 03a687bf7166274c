// Works out what a column holds, from its cells.
import ./number { DecimalMark, Number }

const words_for_nothing: List<Text> = [
  "", "-", "–", "—", ".", "?", "na", "n/a", "#n/a", "nan", "null",
]

// How a column's numbers are written. The unit is in the singular, and empty if the cells don't
// give one.
pub data Notation { mark: DecimalMark, unit: Text }

// A number in another unit than the rest can't be compared with them, so it isn't read.
pub fn Notation.read(self, cell: Str) -> Number? {
  found = try number.read(cell, @mark)
  if singular(found.unit) == @unit { found } else { none }
}

pub fn notation_of(cells: [Text], usual_mark: DecimalMark) -> Notation? {
  numbers_among(cells, usual_mark)?.notation
}

// `count` is how many cells the notation reads.
pub data Numbers { notation: Notation, count: Int }

// It's none for a column of words. At least half of what's filled in has to be numbers.
pub fn numbers_among(cells: [Text], usual_mark: DecimalMark) -> Numbers? {
  mark = mark_among(cells, usual_mark)
  units = cells.filter_map(cell => number.read(cell, mark).map(found => singular(found.unit)))
  unit = try commonest(units)
  filled = cells.count(cell => not is_missing(cell))
  count = units.count(other => other == unit)
  if count * 2 >= filled { Numbers { notation: Notation { mark, unit }, count } } else { none }
}

// A column may have its own mark. But one cell is likelier a slip than a reason to read several
// others, such as 1,200, differently from the rest of the table.
fn mark_among(cells: [Text], usual: DecimalMark) -> DecimalMark {
  own = number.mark_of(cells) else return usual
  if own == usual { return usual }
  marked =
    cells.filter(cell => (cell.has('.') or cell.has(',')) and number.read(cell, own) is not none)
  doubtful = marked.count(cell => number.read(cell, usual) is not none)
  if doubtful > 1 and marked.size - doubtful == 1 { usual } else { own }
}

// "1 day" is in the same unit as "2 days". But "ms" and "m/s" aren't plurals.
fn singular(unit: Str) -> Text {
  if unit == "feet" { return "foot" }
  if unit.strip_suffix("ches") is some(start) { return "{start}ch" }
  stem = unit.strip_suffix("s") else return unit
  if stem.size >= 2 and stem[stem.size - 1] is 'a'..='z' { stem } else { unit }
}

pub fn is_missing(cell: Str) -> Bool { words_for_nothing.has(cell.lower_ascii()) }

// A serial number isn't a measurement. Only the name can tell, since 1, 2, 3 might be inches.
pub fn is_serial_number(name: Str) -> Bool {
  lower = name.lower_ascii().replace("_", " ")
  lower is "#" | "id" | "index" | "no" | "no." | "row" or lower.ends_with(" id")
}

pub fn commonest<T: Key + Copy + Owned>(items: [T]) -> T? {
  var counts = Map<T, Int>()
  for item in items { counts.get_or_insert(item, 0) += 1 }
  counts.keys().max_by(item => counts.get(item) else 0)
}
