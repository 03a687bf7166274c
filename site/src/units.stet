// Proves that changing the units in a table's cells leaves its cloud the same. Nothing here runs.
import big { Integer }
import ./cloud
import ./clouds { Clouds, has_logarithms, position_by_ratio }
import ./dataset { Column, Dataset, cell_counts_in, deserves_a_dot, measurements_in }
import ./levels
import ./number { Number, as_whole_numbers, smallest_place }
import ./ratio
import ./sheet { Row, usual_of }

// Multiplies a number by `times / over`, and adds `plus / over`. The numbers are counted in a
// decimal place that makes them whole, so in tenths, Celsius to Fahrenheit is 9, 5, 1600 and -1.
pub spec data Conversion { times: Int, over: Int, plus: Int, place: Int }

spec fn Conversion.turns(self, before: Number, after: Number) -> Bool {
  @times > 0
    and @over > 0
    and @place <= min(before.exponent, after.exponent)
    and after.counted_in(@place) * @over == before.counted_in(@place) * @times + @plus
}

// A table's columns as they were and as they are, with the conversion for each.
pub spec data Change { before: [Column], after: [Column], conversions: [Conversion] }

spec fn Change.fits(self) -> Bool {
  @after.size == @before.size
    and @conversions.size == @before.size
    and every at, column in @before {
      (column.role is :measured(_)) == (@after[at].role is :measured(_))
    }
}

// Whether each number of the row has been converted, and each cell that had no number has none.
spec fn Change.turns(self, row: Row, new_row: Row) -> Bool {
  @fits()
    and row.cells.size == new_row.cells.size
    and row.reaches_past(@before.size) == new_row.reaches_past(@after.size)
    and every at, column in @before {
      cell_is_converted(column, row, @after[at], new_row, @conversions[at])
    }
}

spec fn Change.only_multiplies(self, column: Column) -> Bool {
  every at, each in @before { each != column or @conversions[at].plus == 0 }
}

spec fn cell_is_converted(
  column: Column,
  row: Row,
  new_column: Column,
  new_row: Row,
  conversion: Conversion,
) -> Bool {
  match (column.reading(row), new_column.reading(new_row)) {
    (some(before), some(after)) => conversion.turns(before, after)
    (none, none) => true
    else => false
  }
}

// Any or all of the columns may change at once. The same rows are kept, and the same columns vary.
pub proof fn changing_units_leaves_the_cloud(
  rows: [Row],
  new_rows: [Row],
  columns: List<Column>,
  new_columns: List<Column>,
  header: Row?,
  new_header: Row?,
  conversions: [Conversion],
) {
  spec change = Change { before: columns, after: new_columns, conversions }

  require change.fits(), new_rows.size == rows.size
  require every i, row in rows { change.turns(row, new_rows[i]) }
  require cell_counts_in(rows, header) == cell_counts_in(new_rows, new_header)
  require Dataset(rows, columns, header) returns _,
    Dataset(new_rows, new_columns, new_header) returns _

  spec before = Dataset(rows, columns, header)
  spec after = Dataset(new_rows, new_columns, new_header)
  claim identical(before.cloud, after.cloud)

  the_same_rows_are_kept(rows, new_rows, change, usual_of(cell_counts_in(rows, header)))
  dials_match(before.kept, after.kept, change, columns.size)
  cloud.depends_only_on_levels(
    before.kept.size,
    measurements_in(before.kept, before.dials),
    measurements_in(after.kept, after.dials),
  )
}

// The same holds whatever the switches, so long as a column that's by ratio is only multiplied.
pub proof fn changing_units_leaves_the_points_by_ratio(
  rows: [Row],
  new_rows: [Row],
  columns: List<Column>,
  new_columns: List<Column>,
  header: Row?,
  new_header: Row?,
  conversions: [Conversion],
  by_ratio: [Int],
) {
  spec change = Change { before: columns, after: new_columns, conversions }

  require change.fits(), new_rows.size == rows.size
  require every i, row in rows { change.turns(row, new_rows[i]) }
  require cell_counts_in(rows, header) == cell_counts_in(new_rows, new_header)
  require Dataset(rows, columns, header) returns _,
    Dataset(new_rows, new_columns, new_header) returns _

  spec before = Dataset(rows, columns, header)
  spec after = Dataset(new_rows, new_columns, new_header)

  require every dial in by_ratio {
    before.can_be_by_ratio(dial)
      and after.can_be_by_ratio(dial)
      and change.only_multiplies(before.dials[dial])
  }

  require Clouds(before) returns _, Clouds(before).by(by_ratio) returns _
  require Clouds(after) returns _, Clouds(after).by(by_ratio) returns _

  claim identical(Clouds(before).by(by_ratio).points, Clouds(after).by(by_ratio).points)

  changing_units_leaves_the_cloud(
    rows, new_rows, columns, new_columns, header, new_header, conversions,
  )
  the_same_rows_are_kept(rows, new_rows, change, usual_of(cell_counts_in(rows, header)))
  dials_match(before.kept, after.kept, change, columns.size)
  prove every dial in by_ratio { is_in_the_same_place(before, after, dial) } by {
    multiplying_leaves_the_positions(before, after, dial)
  }

  points_match(before, after, by_ratio)
}

spec fn is_in_the_same_place(before: Dataset, after: Dataset, dial: Int) -> Bool {
  every row in 0..before.kept.size {
    identical(position_by_ratio(before, row, dial), position_by_ratio(after, row, dial))
  }
}

proof fn points_match(before: Dataset, after: Dataset, by_ratio: [Int]) {
  require identical(before.cloud, after.cloud)
  require every dial in by_ratio { before.can_be_by_ratio(dial) and after.can_be_by_ratio(dial) }
  require Clouds(before) returns _, Clouds(before).by(by_ratio) returns _
  require Clouds(after) returns _, Clouds(after).by(by_ratio) returns _
  require every dial in by_ratio { is_in_the_same_place(before, after, dial) }

  spec (points, new_points) =
    (Clouds(before).by(by_ratio).points, Clouds(after).by(by_ratio).points)
  claim identical(points, new_points)

  clouds.each_row_is_one_point(before, by_ratio)
  clouds.each_row_is_one_point(after, by_ratio)
  prove before.dials.size == after.dials.size and before.kept.size == after.kept.size
  prove every dial in 0..before.dials.size {
    if by_ratio.has(dial) { is_in_the_same_place(before, after, dial) }
  }

  prove every row in 0..points.size {
    every dial in 0..before.dials.size { identical(points[row][dial], new_points[row][dial]) }
  }
}

proof fn multiplying_leaves_the_positions(before: Dataset, after: Dataset, dial: Int) {
  require 0 <= dial < before.dials.size,
    dial < after.dials.size,
    before.kept.size == after.kept.size

  spec numbers = measurements_in(before.kept, before.dials)[dial]
  spec new_numbers = measurements_in(after.kept, after.dials)[dial]

  require is_multiplied(numbers, new_numbers)
  require every row in before.kept { before.dials[dial].is_positive_in(row) }
  require has_logarithms(numbers), has_logarithms(new_numbers)

  claim is_in_the_same_place(before, after, dial)

  prove every value in numbers { value.value() > 0 }
  prove every factor: Factor {
    if factor.turns(numbers, new_numbers) {
      levels.of(ratio.logarithms(numbers)) == levels.of(ratio.logarithms(new_numbers))
    }
  } by {
    ratio.multiplying_leaves_the_levels(numbers, new_numbers, factor.times, factor.over)
  }
}

spec data Factor { times: Int, over: Int }

spec fn Factor.turns(self, before: [Integer], after: [Integer]) -> Bool {
  levels.is_change_of_unit(before, after, @times, @over, 0)
}

spec fn is_multiplied(before: [Integer], after: [Integer]) -> Bool {
  any factor: Factor { factor.turns(before, after) }
}

spec fn is_multiplied_in(column: Column, rows: [Row], new_column: Column, new_rows: [Row]) -> Bool {
  is_multiplied(
    as_whole_numbers(column.numbers_in(rows)),
    as_whole_numbers(new_column.numbers_in(new_rows)),
  )
}

// The rules above apply to a column that's left alone, and to 21.5 °C written as 70.70 °F.
pub proof fn conversions_exist(same: Number, celsius: Number, fahrenheit: Number) {
  require celsius.digits.value() == 215, celsius.exponent == -1
  require fahrenheit.digits.value() == 7070, fahrenheit.exponent == -2
  claim Conversion { times: 1, over: 1, plus: 0, place: same.exponent }.turns(same, same)
  claim Conversion { times: 9, over: 5, plus: 16000, place: -2 }.turns(celsius, fahrenheit)
}

pub proof fn the_same_rows_are_kept(rows: [Row], new_rows: [Row], change: Change, usual: Int) {
  require change.fits(), new_rows.size == rows.size
  require every i, row in rows { change.turns(row, new_rows[i]) }

  spec kept = rows.filter(row => deserves_a_dot(row, change.before, usual))
  spec new_kept = new_rows.filter(row => deserves_a_dot(row, change.after, usual))
  claim new_kept.size == kept.size
  claim every i, row in kept { change.turns(row, new_kept[i]) }

  if rows.is_empty() { return }
  spec last = rows.size - 1
  the_same_rows_are_kept(rows[..last], new_rows[..last], change, usual)
  prove deserves_a_dot(rows[last], change.before, usual)
    == deserves_a_dot(new_rows[last], change.after, usual)
}

// Of the first `count` columns, the same ones are dials, and those have the same levels.
proof fn dials_match(kept: [Row], new_kept: [Row], change: Change, count: Size) {
  require change.fits(), count <= change.before.size, new_kept.size == kept.size
  require every i, row in kept { change.turns(row, new_kept[i]) }
  require every column in change.before { column.is_worked_out(kept) }
  require every column in change.after { column.is_worked_out(new_kept) }

  spec dials = change.before[..count].filter(column => column.varies_in(kept))
  spec new_dials = change.after[..count].filter(column => column.varies_in(new_kept))
  claim new_dials.size == dials.size
  claim every at, dial in dials { same_levels(dial, kept, new_dials[at], new_kept) }
  claim every at, dial in dials {
    if change.only_multiplies(dial) { is_multiplied_in(dial, kept, new_dials[at], new_kept) }
  }

  if count == 0 { return }
  spec last = count - 1
  dials_match(kept, new_kept, change, last)
  column_matches(change.before[last], kept, change.after[last], new_kept, change.conversions[last])
}

spec fn same_levels(column: Column, rows: [Row], new_column: Column, new_rows: [Row]) -> Bool {
  levels.of(as_whole_numbers(column.numbers_in(rows)))
    == levels.of(as_whole_numbers(new_column.numbers_in(new_rows)))
}

proof fn column_matches(
  column: Column,
  rows: [Row],
  new_column: Column,
  new_rows: [Row],
  conversion: Conversion,
) {
  require new_rows.size == rows.size,
    (column.role is :measured(_)) == (new_column.role is :measured(_))
  require every i, row in rows {
    cell_is_converted(column, row, new_column, new_rows[i], conversion)
  }

  require column.is_worked_out(rows), new_column.is_worked_out(new_rows)
  claim column.varies_in(rows) == new_column.varies_in(new_rows)
  claim if column.varies_in(rows) { same_levels(column, rows, new_column, new_rows) }
  claim if column.varies_in(rows) and conversion.plus == 0 {
    is_multiplied_in(column, rows, new_column, new_rows)
  }

  if column.role is not :measured(_) { return }
  prove every i, row in rows {
    column.is_same_in(row, rows[0]) == new_column.is_same_in(new_rows[i], new_rows[0])
  } by {
    if column.reading(row) is some(a)
        and column.reading(rows[0]) is some(b)
        and new_column.reading(new_rows[i]) is some(new_a)
        and new_column.reading(new_rows[0]) is some(new_b) {
      equal_numbers_stay_equal(a, b, new_a, new_b, conversion)
    }
  }

  // Equal numbers stay equal, so it's a dial in both tables or in neither.
  prove column.varies_in(rows) == new_column.varies_in(new_rows)
  if column.varies_in(rows) {
    converted_numbers_have_the_same_levels(
      column.numbers_in(rows),
      new_column.numbers_in(new_rows),
      conversion,
    )
  }
}

proof fn converted_numbers_have_the_same_levels(
  before: [Number],
  after: [Number],
  conversion: Conversion,
) {
  require after.size == before.size, before.size > 0
  require every i, each in before { conversion.turns(each, after[i]) }
  require as_whole_numbers(before) returns _, as_whole_numbers(after) returns _
  require levels.of(as_whole_numbers(before)) returns _,
    levels.of(as_whole_numbers(after)) returns _
  claim levels.of(as_whole_numbers(before)) == levels.of(as_whole_numbers(after))
  claim if conversion.plus == 0 {
    is_multiplied(as_whole_numbers(before), as_whole_numbers(after))
  }

  // Each column is counted in its own smallest place, which is one more change of unit.
  spec (old_place, new_place) = (smallest_place(before), smallest_place(after))
  spec times = conversion.times * big.power(10, old_place - conversion.place)
  spec over = conversion.over * big.power(10, new_place - conversion.place)
  prove every i, each in before {
    after[i].counted_in(new_place) * over == each.counted_in(old_place) * times + conversion.plus
  } by {
    recount(each, old_place, conversion.place)
    recount(after[i], new_place, conversion.place)
  }

  levels.every_unit_gives_the_same_levels(
    as_whole_numbers(before),
    as_whole_numbers(after),
    times,
    over,
    conversion.plus,
  )
}

proof fn equal_numbers_stay_equal(
  a: Number,
  b: Number,
  new_a: Number,
  new_b: Number,
  conversion: Conversion,
) {
  require conversion.turns(a, new_a), conversion.turns(b, new_b)
  claim a.is_same_as(b) == new_a.is_same_as(new_b)

  spec (old_place, new_place) = (min(a.exponent, b.exponent), min(new_a.exponent, new_b.exponent))
  recount(a, old_place, conversion.place)
  recount(b, old_place, conversion.place)
  recount(new_a, new_place, conversion.place)
  recount(new_b, new_place, conversion.place)
  prove a.is_same_as(b) == (a.counted_in(conversion.place) == b.counted_in(conversion.place))
  prove new_a.is_same_as(new_b)
    == (new_a.counted_in(conversion.place) == new_b.counted_in(conversion.place))
}

proof fn recount(counted: Number, place: Int, finer: Int) {
  require finer <= place <= counted.exponent
  claim counted.counted_in(finer) == counted.counted_in(place) * big.power(10, place - finer)

  big.exponents_add(10, counted.exponent - place, place - finer)
}
