// A place or a move on the floor, in centimeters. On the stage, x runs to the audience's right and
// y runs away from them. From an actor's own point of view, x is rightward and y is forward.
pub data Vector { x: F64 = 0.0, y: F64 = 0.0 }
pub Vector is vector

pub fn Vector.length(self) -> F64 { @dot(self).sqrt() }

pub fn Vector.dot(self, other: Vector) -> F64 { @x * other.x + @y * other.y }

pub fn Vector.distance_to(self, other: Vector) -> F64 { (other - self).length() }

// A vector of zero has no direction, and stays zero.
pub fn Vector.unit(self) -> Vector {
  if @length() == 0.0 { self } else { self / @length() }
}

// Turns it to the left, as seen from above.
pub fn Vector.turned(self, degrees: F64) -> Vector {
  (sine, cosine) = (degrees.to_radians().sin(), degrees.to_radians().cos())
  Vector { x: @x * cosine - @y * sine, y: @x * sine + @y * cosine }
}

// How many degrees it points to the left of forward, from -180 to 180.
pub fn Vector.bearing(self) -> F64 { (-@x).atan2(@y).to_degrees() }

expect Vector { y: 2.0 }.turned(90.0).distance_to(Vector { x: -2.0 }) < 0.001
expect Vector { x: -2.0 }.bearing() == 90.0
