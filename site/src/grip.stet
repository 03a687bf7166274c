// Turns the object by hand, as if it were a ball.
import ./plane { Plane, Turn }
import ./vector { Vector }

// The object has many hidden directions, and `depth` is the one that faces the hand.
pub data Grip { plane: Plane, depth: Vector }

// Takes hold so that this point is at the front of the ball, and so moves with the hand.
pub fn on(point: [F64], plane: Plane) -> Grip {
  Grip { depth: vector.square_to([plane.across, plane.up], point), plane }
}

// Rolls the ball so many radians to the right and upward.
pub fn Grip.rolled(self, right: F64, up: F64) -> Grip {
  angle = right.hypot(up)
  if angle == 0.0 { return self }
  turn = Turn {
    from: vector.mix(@plane.across, right / angle, @plane.up, up / angle),
    to: @depth,
    angle,
  }

  on(turn.carry(@depth), @plane.turned(turn))
}
