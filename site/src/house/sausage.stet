// The horse is built from sausages, since a ball at each end and a skin between them has the same
// simple outline from every side.
import ../drawing { point }
import ../rules/vector { Vector }
import ./perspective { Spot, scale_at }

pub table Paint | color: Literal {
  hide          | "#f6e7c8"
  shaded_hide   | "#dcc198"
  dapple        | "#b0622c"
  hair          | "#5a2c14"
  hoof          | "#3a2418"
  muzzle        | "#f0a89c"
  white         | "#ffffff"
  black         | "#20222f"
  red           | "#d9321f"
  gold          | "#f2c14e"
  teal          | "#1f8a86"
  skin          | "#e0a070"
}

pub data Sausage { from: Spot, to: Spot, from_radius: F64, to_radius: F64, paint: Paint }

pub fn Sausage.new(
  from: Spot,
  from_radius: F64,
  to: Spot,
  to_radius: F64,
  paint: Paint,
) -> Sausage {
  Sausage { from, to, from_radius, to_radius, paint }
}

pub fn ball(at: Spot, radius: F64, paint: Paint) -> Sausage {
  Sausage(at, radius, at, radius, paint)
}

pub fn Sausage.outline(self) -> Text {
  (start, end) = (@from.seen(), @to.seen())
  (first, second) = (@from_radius * scale_at(@from.floor), @to_radius * scale_at(@to.floor))
  across = if start == end { Vector { x: 1.0 } } else { (end - start).unit().turned(90.0) }
  "M{half_circle(start, across * first)}L{half_circle(end, across * -second)}Z"
}

test "a sausage is drawn between the places where its ends are seen, and shrinks with distance" {
  (near, far) = (Spot { floor: Vector { x: 75.0 } }, Spot { floor: Vector { x: 100.0, y: 500.0 } })
  expect Sausage(near, 10.0, far, 20.0, :hide).outline()
    == "M85 590A1 1 0 0 1 65 590L60 432.5A1 1 0 0 1 90 432.5Z"
}

// SVG enlarges a radius that's too small, so a radius of 1 gives an exact half circle.
fn half_circle(center: Vector, reach: Vector) -> Text {
  "{point(center + reach)}A1 1 0 0 1 {point(center - reach)}"
}

// A part's sausages are painted in their own order, and the parts from the furthest to the nearest.
pub data Part { at: Spot, sausages: List<Sausage> }

pub fn in_painting_order(parts: [Part]) -> List<Sausage> {
  parts.sorted_by(part => -part.at.floor.y.to_int_clamped()).flat_map(part => part.sausages)
}
