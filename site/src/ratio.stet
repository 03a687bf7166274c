// Comparing a column by ratio, so that 10 to 20 is the same step as 100 to 200.
import big { Integer }
import ./levels { highest, lowest }

// Ratios and their logarithms are whole numbers, with this many bits after the point.
const places = 96
const one = Integer.from_int(1).shl(places)

// Up to this ratio, the logarithm bends by far less than a level.
const nearly_one = one.add_int(levels.top_level)

// The positions of the dials that are by ratio, in order.
pub type Switches = List<Int>

// Why a column can't be by ratio. `line` is that of the first complete row with zero or less.
pub type Bar = degrees | not_positive(line: Int)

pub fn has_degree_sign(text: Str) -> Bool {
  text.contains("°") or text.contains("℃") or text.contains("℉")
}

pub fn spans_tenfold(values: [Integer]) -> Bool {
  claim result == any large in values {
    any small in values { large.value() >= 10 * small.value() }
  }

  not values.is_empty() and highest(values).compare(lowest(values).mul_int(10)) >= 0
}

// The logarithms of positive values, in a unit and from a zero of their own. Each value is divided
// by the lowest before anything is rounded, so every unit gives the very same levels.
pub fn logarithms(values: [Integer]) -> List<Integer> {
  claim result.size == values.size

  ratios = to_lowest(values)
  if ratios.all(ratio => ratio.compare(nearly_one) < 0) { return values }
  ratios.map(ratio => logarithm(ratio))
}

pub proof fn multiplying_leaves_the_levels(
  before: [Integer],
  after: [Integer],
  times: Int,
  over: Int,
) {
  require levels.is_change_of_unit(before, after, times, over, 0)
  require every value in before { value.value() > 0 }
  require logarithms(before) returns _, logarithms(after) returns _
  require levels.of(logarithms(before)) returns _, levels.of(logarithms(after)) returns _
  claim levels.of(logarithms(before)) == levels.of(logarithms(after))

  if before.is_empty() { return }
  spec (low, new_low) = (lowest(before).value(), lowest(after).value())
  prove new_low * over == low * times
  prove every i in 0..before.size { to_lowest(before)[i] == to_lowest(after)[i] } by {
    equal_ratios_round_alike(
      before[i].value(),
      low,
      after[i].value(),
      new_low,
      times,
      over,
      one.value(),
    )
    to_lowest(before)[i].equals_by_value(to_lowest(after)[i])
  }

  prove to_lowest(before) == to_lowest(after)
  if to_lowest(before).all(ratio => ratio.compare(nearly_one) < 0) {
    levels.every_unit_gives_the_same_levels(before, after, times, over, 0)
  }
}

proof fn equal_ratios_round_alike(
  value: Int,
  low: Int,
  new_value: Int,
  new_low: Int,
  times: Int,
  over: Int,
  scale: Int,
) {
  require times > 0, over > 0, scale >= 0, value > 0, low > 0
  require new_value * over == value * times, new_low * over == low * times
  claim new_low > 0 and new_value > 0 and value * scale / low == new_value * scale / new_low

  prove new_value * low == value * new_low

  spec shared = value * scale / low
  prove shared * low <= value * scale < (shared + 1) * low

  // The same whole number is the quotient in the new unit.
  prove shared * new_low <= new_value * scale < (shared + 1) * new_low
}

fn to_lowest(values: [Integer]) -> List<Integer> {
  claim result.size == values.size
  claim every i, value in values {
    if lowest(values).value() > 0 {
      result[i].value() == value.value() * one.value() / lowest(values).value()
    }
  }

  if values.is_empty() { return [] }
  low = lowest(values)
  values.map(value => value.mul(one).div_rem_floor(low)?.quotient else panic("it's positive"))
}

// In base 2. A ratio may be too large for a float, so its whole doublings are counted first.
fn logarithm(ratio: Integer) -> Integer {
  doublings = ratio.magnitude.bit_length() - 1 - places
  excess = ratio.shr(doublings).sub(one).to_float() else panic("it's under 1")
  exact = F64(doublings) + excess.ldexp(-places).log1p() / 2.0.ln()
  Integer.from_float(exact.ldexp(places)) else panic("it's finite")
}
