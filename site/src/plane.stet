// The viewing angle. The cloud casts its shadow on a plane, and every change to the plane is a
// turn, so the shadow is always that of the same solid object.
import json { Json }
import math { pi }
import random { Rng }
import ./vector { Vector, dot, mix, square_to }

pub type Axis = across | up

// Each direction has a weight for each column. They have length 1, and are at right angles.
pub data Plane { across: Vector, up: Vector }
pub Plane is Json

// The plane that holds these two directions, with the first of them running across.
pub fn through(first: [F64], second: [F64]) -> Plane {
  across = square_to([], first)
  Plane { up: square_to([across], second), across }
}

pub fn at_random(dimensions: Size, edit rng: Rng) -> Plane {
  through(vector.at_random(dimensions, edit rng), vector.at_random(dimensions, edit rng))
}

// Whether this is a true plane in so many dimensions. One that was read from storage may not be.
pub fn Plane.fits(self, dimensions: Size) -> Bool {
  @across.size == dimensions
    and @up.size == dimensions
    and dot(@across, @up).abs() < 1e-6
    and vector.length(@across).is_near(1.0, 1e-6)
    and vector.length(@up).is_near(1.0, 1e-6)
}

pub fn Plane.along(self, axis: Axis) -> [F64] {
  if axis == :across { @across } else { @up }
}

// How much of the picture a column makes. The columns' shares add up to 1.
pub fn Plane.share(self, column: Int) -> F64 {
  (@across[column].powi(2) + @up[column].powi(2)) / 2.0
}

// How far a column leans along an axis, in degrees. At 90, the axis is that column alone.
pub fn Plane.dial(self, axis: Axis, column: Int) -> F64 {
  @along(axis)[column].clamp(-1.0, 1.0).asin().to_degrees()
}

// Turns the column toward the axis or away from it. The other columns keep their proportions.
pub fn Plane.with_dial(self, axis: Axis, column: Int, degrees: F64) -> Plane {
  lone = vector.axis(@across.size, column)
  others = square_to([lone], @along(axis))

  // Stopping just short of the end keeps a trace of the others, so sliding back restores them.
  angle = degrees.clamp(-89.99, 89.99) - @dial(axis, column)
  @turned(Turn { from: others, to: lone, angle: angle.to_radians() })
}

// A turn by `angle`, from one direction toward another that's at right angles to it.
pub data Turn { from: Vector, to: Vector, angle: F64 }

pub fn Turn.carry(self, a: [F64]) -> Vector {
  (x, y) = (dot(a, @from), dot(a, @to))
  (cos, sin) = (@angle.cos(), @angle.sin())
  mix(a, 1.0, mix(@from, x * (cos - 1.0) - y * sin, @to, x * sin + y * (cos - 1.0)), 1.0)
}

// Going through `through` stops the rounding of many small turns from adding up.
pub fn Plane.turned(self, turn: Turn) -> Plane { through(turn.carry(@across), turn.carry(@up)) }

// Spins the picture clockwise, and shows nothing new.
pub fn Plane.spun(self, angle: F64) -> Plane { @turned(Turn { from: @across, to: @up, angle }) }

// How far the plane has to turn to become `goal`, in radians.
pub fn Plane.distance_to(self, goal: Plane) -> F64 {
  (roll, swing) = @route_to(goal)
  roll.angle.hypot(swing.angle)
}

// Turns `step` radians of the way to `goal`, or all of it if that's less.
pub fn Plane.toward(self, goal: Plane, step: F64) -> Plane {
  (roll, swing) = @route_to(goal)
  distance = roll.angle.hypot(swing.angle)
  if distance <= step { return goal }
  part = step / distance
  @turned(Turn { ..roll, angle: roll.angle * part })
    .turned(Turn { ..swing, angle: swing.angle * part })
}

// A slow tumble through every column. The speeds have no common beat, so it doesn't repeat.
pub fn Plane.drifted(self, seconds: F64) -> Plane {
  var drifting = self
  size = @across.size
  for column in 0..size {
    speed = 0.05 + 0.09 * (F64(column + 1) * pi).floor_mod(1.0)
    (from, to) = (vector.axis(size, column), vector.axis(size, (column + 1) % size))
    drifting = drifting.turned(Turn { from, to, angle: speed * seconds })
  }

  drifting
}

// Two turns reach any plane: a roll about `across`, and then a swing that brings `across` into
// place.
fn Plane.route_to(self, goal: Plane) -> (Turn, Turn) {
  swing = turn_between(@across, goal.across, [])
  rolled_up = Turn { ..swing, angle: -swing.angle }.carry(goal.up)
  (turn_between(@up, rolled_up, [@across]), swing)
}

fn turn_between(from: Vector, goal: [F64], fixed: List<Vector>) -> Turn {
  to = square_to(fixed + [from], goal)
  Turn { angle: dot(goal, to).atan2(dot(goal, from)), from, to }
}
