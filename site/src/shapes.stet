// The shapes that are hidden in the sample tables. Each has a spread of about 1 in every direction.
import math { pi, tau }
import random { Rng }

pub type Shape = clumps | ring | rings | spiral | face

// A spot on a shape, and which of the shape's parts it's in.
pub data Spot { x: F64, y: F64, part: Int }

pub fn Shape.pick(self, parts: Int, edit rng: Rng) -> Spot {
  along = rng.float()
  part = (along * F64(parts)).to_int_clamped(0, parts - 1)
  (radius, angle, fuzz) = match self {
    :clumps => (1.35 + 0.2 * F64(part % 2 * 2 - 1), tau * F64(part) / F64(parts) + 0.4, 0.2)
    :ring => (1.4, tau * along, 0.07)
    :rings => (if part == 0 { 0.6 } else { 1.65 }, tau * rng.float(), 0.06)
    :spiral => (0.2 + 1.65 * along.sqrt(), 1.75 * tau * along.sqrt(), 0.04)
    :face => return on_face(along, edit rng)
  }

  fuzzed(around(0.0, 0.0, radius, angle, part), fuzz, edit rng)
}

fn on_face(along: F64, edit rng: Rng) -> Spot {
  if along < 0.6 {
    return fuzzed(around(0.0, 0.0, 1.7, tau * rng.float(), 0), 0.04, edit rng)
  }

  if along < 0.8 {
    return fuzzed(around(0.0, 0.05, 1.05, -pi * (0.15 + 0.7 * rng.float()), 1), 0.04, edit rng)
  }

  fuzzed(Spot { x: if along < 0.9 { -0.6 } else { 0.6 }, y: 0.55, part: 2 }, 0.1, edit rng)
}

fn around(x: F64, y: F64, radius: F64, angle: F64, part: Int) -> Spot {
  Spot { x: x + radius * angle.cos(), y: y + radius * angle.sin(), part }
}

fn fuzzed(spot: Spot, fuzz: F64, edit rng: Rng) -> Spot {
  Spot { ..spot, x: spot.x + fuzz * rng.normal(), y: spot.y + fuzz * rng.normal() }
}
