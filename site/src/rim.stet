// Places the columns' numbers round the rim of the screen.
import math { pi, tau }
import ./plane { Plane }

// A column that's shorter than this in the picture has no direction worth marking.
const shortest = 0.15

// One mark covers about this much of the rim, in radians.
const width = 0.082

// `presence` fades a mark in, from 0 to 1.
pub data Mark { column: Int, bearing: F64, presence: F64 }

// Each mark is in the direction that its column grows, or is nudged aside to leave room for
// another.
pub fn marks(angle: Plane) -> List<Mark> {
  var placed = List<Mark>()
  for column, x in angle.across {
    y = angle.up[column]
    presence = min((x.hypot(y) - shortest) * 6.0, 1.0)
    if presence > 0.0 { placed.push(Mark { column, bearing: y.atan2(x), presence }) }
  }

  for _ in 0..12 {
    for a in 0..placed.size {
      for b in 0..a {
        apart = (placed[a].bearing - placed[b].bearing + pi).floor_mod(tau) - pi
        nudge = (max(width - apart.abs(), 0.0) / 2.0).copysign(apart)
        placed[a].bearing += nudge
        placed[b].bearing -= nudge
      }
    }
  }

  placed
}
