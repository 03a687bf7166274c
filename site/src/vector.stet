// Arithmetic on vectors, which have a number for each column of the table.
import random { Rng }

pub type Vector = List<F64>

pub fn dot(a: [F64], b: [F64]) -> F64 {
  var total = 0.0
  for i, x in a { total += x * b[i] }
  total
}

pub fn length(a: [F64]) -> F64 { dot(a, a).sqrt() }

pub fn scaled(a: [F64], factor: F64) -> Vector { a.map(x => x * factor) }

// So much of `a`, plus so much of `b`.
pub fn mix(a: [F64], of_a: F64, b: [F64], of_b: F64) -> Vector {
  List.filled_by(a.size, i => a[i] * of_a + b[i] * of_b)
}

// The direction of one column alone.
pub fn axis(dimensions: Size, column: Int) -> Vector {
  List.filled_by(dimensions, i => if i == column { 1.0 } else { 0.0 })
}

// A vector that's as likely to point one way as any other.
pub fn at_random(dimensions: Size, edit rng: Rng) -> Vector {
  List.filled_by(dimensions, _ => rng.normal())
}

// The direction nearest to `wanted` that's at right angles to each of `others`. Those have length 1
// and are at right angles to each other. If no direction is nearest, any that fits will do.
pub fn square_to(others: [Vector], wanted: [F64]) -> Vector {
  var rest = without(others, wanted)
  if length(rest) < 1e-7 {
    candidates = List.filled_by(wanted.size, column => without(others, axis(wanted.size, column)))
    rest = candidates.max_by(candidate => length(candidate)) else panic("a vector has a column")
  }

  scaled(rest, 1.0 / length(rest))
}

fn without(directions: [Vector], a: [F64]) -> Vector {
  var rest: Vector = a
  for direction in directions { rest = mix(rest, 1.0, direction, -dot(rest, direction)) }
  rest
}
