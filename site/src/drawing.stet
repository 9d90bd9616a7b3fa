// Helpers for writing SVG. Here a Vector is a point in a picture, so its y runs down.
import ./rules/vector { Vector }

pub fn point(at: Vector) -> Text { "{at.x.round_to(1)} {at.y.round_to(1)}" }

pub fn line_through(points: [Vector]) -> Text { "M{points.map(point).join("L")}" }

pub fn between(from: Vector, to: Vector, share: F64) -> Vector { from + (to - from) * share }

// A place on the floor as it's drawn from above, with forward at the top.
pub fn from_above(place: Vector) -> Vector { Vector { x: place.x, y: 0.0 - place.y } }

// A number from 0 to 1 that looks random, but is the same for an index every time that it's drawn.
pub fn scatter(index: Int) -> F64 {
  ((F64(index + 1) * 12.9898).sin() * 43758.5453).floor_mod(1.0)
}

// A smooth closed curve that passes near each of the points.
pub fn loop_around(points: [Vector]) -> Text {
  var path = "M{point(between(points[points.size - 1], points[0], 0.5))}"
  for i, corner in points {
    path.add("Q{point(corner)} {point(between(corner, points[(i + 1) % points.size], 0.5))}")
  }

  "{path}Z"
}
