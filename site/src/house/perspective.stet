// How the stage looks from the audience's seats, in a picture that's centered on x = 0.
import ../rules/vector { Vector }

const seat_distance = 1500.0
const footlights_y = 590.0
const horizon_y = -40.0

// A point that's `height` centimeters above a place on the floor.
pub data Spot { floor: Vector, height: F64 = 0.0 }

pub fn scale_at(floor: Vector) -> F64 { seat_distance / (seat_distance + floor.y) }

pub fn Spot.seen(self) -> Vector {
  scale = scale_at(@floor)
  Vector { x: @floor.x * scale, y: horizon_y + (footlights_y - horizon_y - @height) * scale }
}

// Moves it from the point of view of someone who has this heading.
pub fn Spot.moved(
  self,
  heading: F64,
  forward: F64 = 0.0,
  rightward: F64 = 0.0,
  up: F64 = 0.0,
) -> Spot {
  Spot { floor: @floor + Vector { x: rightward, y: forward }.turned(heading), height: @height + up }
}

pub fn Spot.toward(self, other: Spot, share: F64) -> Spot {
  Spot {
    floor: @floor + (other.floor - @floor) * share,
    height: @height + (other.height - @height) * share,
  }
}

expect Spot { floor: Vector { x: 100.0 }, height: 50.0 }.seen() == Vector { x: 100.0, y: 540.0 }
expect Spot { floor: Vector { x: 100.0, y: 500.0 } }.seen() == Vector { x: 75.0, y: 432.5 }
