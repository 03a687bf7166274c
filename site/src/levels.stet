// Takes the unit out of a column, by saying how far each value is from the lowest to the highest.
// Floats would round differently in each unit, and Seek could grow that into a different station.
// So this is done in whole numbers, and every unit gives the very same levels.
import big { Integer }

pub const top_level = 1 << 40

// Levels can't tell one fraction from another with more steps than this.
pub const most_steps = 1 << 19

// The lowest value gets level 0, and the highest gets `top_level`. If they're equal, all get 0.
pub fn of(values: [Integer]) -> List<Int> {
  claim result.size == values.size
  claim every i, value in values { result[i] == among(values, value.value()) }

  if values.is_empty() { return [] }
  (low, high) = (lowest(values), highest(values))
  values.map(value => level(value, low, high))
}

// The fewest equal steps from a column's lowest value to its highest that land on every value. For
// 1.2, 1.5 and 2.0 that's 8, in any unit.
pub fn steps_in(levels: [Int]) -> Int {
  claim never panics
  claim 1 <= result <= most_steps

  var steps = 1
  for level in levels {
    own = denominator_of(level)
    if own > most_steps { return most_steps }
    if steps % own != 0 { steps = steps / steps.gcd(own) * own }
    if steps > most_steps { return most_steps }
  }

  steps
}

// That of the simplest fraction of the top level that's within one of `level`. This is Euclid's
// algorithm, and `miss` is how far off each fraction is, times its denominator. It gives up past
// `most_steps`.
fn denominator_of(level: Int) -> Int {
  claim never panics
  claim result >= 1

  var last_miss: Int = top_level, miss = level, last = 0, denominator = 1
  while denominator < miss < last_miss and denominator <= most_steps {
    (last, denominator) = (denominator, last + last_miss / miss * denominator)
    (last_miss, miss) = (miss, last_miss % miss)
  }

  denominator
}

// A value's level on the scale that these values set.
pub spec fn among(values: [Integer], value: Int) -> Int {
  low = lowest(values).value()
  level_of(value - low, highest(values).value() - low).clamp(0, top_level)
}

// Whether each value of `after` is its value in `before`, times `times / over`, plus `plus / over`.
// From Celsius to Fahrenheit, those are 9, 5 and 160.
pub spec fn is_change_of_unit(
  before: [Integer],
  after: [Integer],
  times: Int,
  over: Int,
  plus: Int,
) -> Bool {
  times > 0
    and over > 0
    and after.size == before.size
    and every i in 0..before.size { after[i].value() * over == before[i].value() * times + plus }
}

pub proof fn every_unit_gives_the_same_levels(
  before: [Integer],
  after: [Integer],
  times: Int,
  over: Int,
  plus: Int,
) {
  require is_change_of_unit(before, after, times, over, plus)
  claim of(before) == of(after)

  if before.is_empty() { return }
  (low, high) = (lowest(before).value(), highest(before).value())
  (new_low, new_high) = (lowest(after).value(), highest(after).value())

  // A change of unit keeps the values in order, so the ends of the column stay its ends.
  prove new_low * over == low * times + plus
  prove new_high * over == high * times + plus
  prove every i in 0..before.size { of(before)[i] == of(after)[i] } by {
    equal_shares_have_one_level(
      before[i].value() - low,
      high - low,
      after[i].value() - new_low,
      new_high - new_low,
      times,
      over,
    )
  }
}

proof fn equal_shares_have_one_level(
  part: Int,
  whole: Int,
  new_part: Int,
  new_whole: Int,
  times: Int,
  over: Int,
) {
  require times > 0, over > 0, 0 <= part <= whole
  require new_part * over == part * times, new_whole * over == whole * times
  claim level_of(part, whole) == level_of(new_part, new_whole)

  if whole == 0 { return }
  prove new_whole > 0 and new_part >= 0
  prove new_part * whole == part * new_whole
  spec shared = level_of(part, whole)
  prove shared * whole <= part * top_level < (shared + 1) * whole
  prove shared * new_whole <= new_part * top_level < (shared + 1) * new_whole
}

spec fn level_of(part: Int, whole: Int) -> Int {
  if whole == 0 { 0 } else { part * top_level / whole }
}

fn level(value: Integer, low: Integer, high: Integer) -> Int {
  proved require low.value() <= value.value() <= high.value()
  claim result == level_of(value.value() - low.value(), high.value() - low.value())
  claim 0 <= result <= top_level

  division = value.sub(low).mul_int(top_level).div_rem_floor(high.sub(low)) else return 0
  division.quotient.to_int() else panic("a level is at most the top level")
}

pub fn lowest(values: [Integer]) -> Integer {
  require not values.is_empty()
  claim any value in values { value.value() == result.value() }
  claim every value in values { result.value() <= value.value() }

  var found = values[0]
  for value in values {
    if value.compare(found) < 0 { found = value }
  }

  found
}

pub fn highest(values: [Integer]) -> Integer {
  require not values.is_empty()
  claim any value in values { value.value() == result.value() }
  claim every value in values { result.value() >= value.value() }

  var found = values[0]
  for value in values {
    if value.compare(found) > 0 { found = value }
  }

  found
}
