// Comparing a column by ratio, so that 10 to 20 is the same step as 100 to 200.
import big { Integer }
import ./levels { highest, lowest }

// Ratios and their logarithms are whole numbers, with this many bits after the point.
const places = 96
const one = Integer.from_int(1).shl(places)

// Up to this ratio, the logarithm bends by far less than a level.
const nearly_one = one.add_int(levels.top_level)

// The positions of the dials that are by ratio, in order.
pub type Switches = List<Int>

// Why a column can't be by ratio. `line` is that of the first complete row with zero or less.
pub type Bar = degrees | not_positive(line: Int)

pub fn has_degree_sign(text: Str) -> Bool {
  text.contains("°") or text.contains("℃") or text.contains("℉")
}

pub fn spans_tenfold(values: [Integer]) -> Bool {
  not values.is_empty() and highest(values).compare(lowest(values).mul_int(10)) >= 0
}

// The logarithms of positive values, in a unit and from a zero of their own. Each value is divided
// by the lowest before anything is rounded, so every unit gives the very same levels.
pub fn logarithms(values: [Integer]) -> List<Integer> {
  claim result.size == values.size

  ratios = to_lowest(values)
  if ratios.all(ratio => ratio.compare(nearly_one) < 0) { return values }
  ratios.map(ratio => logarithm(ratio))
}

fn to_lowest(values: [Integer]) -> List<Integer> {
  if values.is_empty() { return [] }
  low = lowest(values)
  values.map(value => value.mul(one).div_rem_floor(low)?.quotient else panic("it's positive"))
}

// In base 2. A ratio may be too large for a float, so its whole doublings are counted first.
fn logarithm(ratio: Integer) -> Integer {
  doublings = ratio.magnitude.bit_length() - 1 - places
  excess = ratio.shr(doublings).sub(one).to_float() else panic("it's under 1")
  exact = F64(doublings) + excess.ldexp(-places).log1p() / 2.0.ln()
  Integer.from_float(exact.ldexp(places)) else panic("it's finite")
}
