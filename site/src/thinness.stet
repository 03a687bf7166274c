// The rule for thin shadows. Between two columns that nearly copy each other the shadow is thin,
// and what's in it may be a real gap, or only the rounding of their numbers. So a thin shadow reads
// 0 if its spread is no more than one step of rounding, and counts in full from two.
//
// Every length here is in spreads of a column.
import ./cloud { Cloud }
import ./plane { Plane }
import ./spread { Spread }
import ./vector

// A shadow that's at least this thick always counts, since the steps of a column such as a count of
// ribs are a shape.
const thin = 0.06

// So no more than this is put down to rounding, or two steps would be too thick to be thin.
const most_rounding = thin / 2.0

// A yes-or-no column's step is mostly not rounding, and a trace of it mustn't drown the others. So
// a column's step counts as no more than this.
const widest_step = 0.25

pub fn is_thin(spread: Spread) -> Bool { spread.thickness() < thin }

// How much of its score a shadow keeps. It's 0 if the shadow is mere rounding in some direction, as
// between one measurement in two units, and rises to 1 where it's twice that.
pub fn solidity(cloud: Cloud, plane: Plane, spread: Spread) -> F64 {
  if not is_thin(spread) { return 1.0 }
  level = plane.spun(spread.tilt())
  min(
    solidity_along(cloud, level.up, spread.thickness()),
    solidity_along(cloud, level.across, spread.length()),
  )
}

// What to divide an axis of the picture by. That's its spread, unless it would magnify rounding.
pub fn scale_for(cloud: Cloud, axis: [F64], spread: F64) -> F64 {
  max(spread, most_rounding * (1.0 - solidity_along(cloud, axis, spread)))
}

// A spread up to this much is put down to rounding, which itself gives under a third of a step.
pub fn rounding_along(cloud: Cloud, direction: [F64]) -> F64 {
  min(step_along(cloud, direction), most_rounding * vector.length(direction))
}

// `spread` leaves out far strays. Where those are nearly all that a direction has, it's flat too.
fn solidity_along(cloud: Cloud, direction: [F64], spread: F64) -> F64 {
  if spread >= thin { return 1.0 }
  with_strays = max(cloud.covariance(direction, direction), 0.0).sqrt()
  flat = max(rounding_along(cloud, direction), most_rounding * min(with_strays, 1.0))
  (spread / flat - 1.0).clamp(0.0, 1.0)
}

// One step of rounding, in a direction that mixes the columns.
fn step_along(cloud: Cloud, direction: [F64]) -> F64 {
  var squares = 0.0
  for column, step in cloud.steps {
    squares += (direction[column] * min(step, widest_step)).powi(2)
  }

  squares.sqrt()
}
