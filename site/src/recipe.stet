// Says which columns make a view, and how much each of them contributes.
import ./cloud { Cloud }
import ./plane { Axis, Plane }
import ./shadow
import ./spread { spread_of }
import ./thinness
import ./vector

// A column that makes less of the picture than this is counted among "the rest".
const least_percent = 3

// A weight that's smaller than this is left out of an axis's formula.
const least_weight = 0.15

pub data Ingredient { key column: Int, percent: Int }

// The ingredients go from the largest down. With `rest`, they add up to 100.
pub data Recipe { ingredients: List<Ingredient>, rest: Int }

pub fn of(view: Plane) -> Recipe {
  var all = List<Ingredient>()
  for column, percent in percents(List.filled_by(view.across.size, each => view.share(each))) {
    all.push(Ingredient { column, percent })
  }

  ingredients = all.filter(part => part.percent >= least_percent).sorted_by(part => -part.percent)
  Recipe { rest: 100 - ingredients.sum(part => part.percent), ingredients }
}

// The weight of each column that matters along an axis, such as "+0.80 Length" and "−0.60 log
// Width".
pub fn terms(view: Plane, axis: Axis, names: [Text], by_ratio: [Int] = []) -> List<Text> {
  var found = List<Text>()
  for column, weight in view.along(axis) {
    if weight.abs() < least_weight { continue }
    sign = if weight < 0.0 { "−" } else { "+" }
    log = if by_ratio.has(column) { "log " } else { "" }
    found.push("{sign}{weight.abs().to_fixed(2)} {log}{names[column]}")
  }

  if found.is_empty() { ["a little of every column"] } else { found }
}

// Spins and mirrors a view so that its shadow fills the screen, and each axis leans on few columns.
// So one shape comes out the same way up, wherever the search came at it from.
pub fn tidied(cloud: Cloud, view: Plane) -> Plane {
  // A degree's slant would hide what's in a thin shadow, so those spins start from dead level.
  spread = spread_of(shadow.cast(cloud, view))
  first = if thinness.is_thin(spread) { spread.tilt() } else { 0.0 }
  spins = List.filled_by(45, step => view.spun(first + F64(2 * step).to_radians()))
  best =
    spins.max_by(spun => simplicity(spun) - 2.0 * slant(cloud, spun)) else panic("there are spins")
  (a, b) = (facing_forward(best.across), facing_forward(best.up))
  if leading_column(a) <= leading_column(b) {
    Plane { across: a, up: b }
  } else {
    Plane { across: b, up: a }
  }
}

// Rounds shares to whole percents that add up to 100, by rounding up those that are closest.
fn percents(shares: [F64]) -> List<Int> {
  var whole = shares.map(share => (100.0 * share).to_int_clamped(0, 100))
  var order = List.filled_by(shares.size, i => i)
  order.sort_with((a, b) => 100.0 * shares[a] - F64(whole[a]) > 100.0 * shares[b] - F64(whole[b]))
  for i in order[..(100 - whole.sum()).clamp(0, order.size)] { whole[i] += 1 }
  whole
}

fn simplicity(view: Plane) -> F64 {
  var total = 0.0
  for weight in view.across + view.up { total += weight.powi(4) }
  total
}

// How far the picture is from round toward a diagonal line, from 0 to 1.
fn slant(cloud: Cloud, view: Plane) -> F64 {
  spread = spread_of(shadow.cast(cloud, view))
  spread.xy * spread.xy / max(spread.xx * spread.yy, 1e-12)
}

fn leading_column(direction: [F64]) -> Int {
  direction.find_where(weight => weight.abs() > 0.4) else 0
}

fn facing_forward(direction: [F64]) -> vector.Vector {
  vector.scaled(direction, if direction[leading_column(direction)] < 0.0 { -1.0 } else { 1.0 })
}
