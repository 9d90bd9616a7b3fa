// The boards, and the things on them that a horse can walk into.
import ./vector { Vector }

pub const half_width = 560.0
pub const depth = 660.0

// The horse's nose reaches an edge while the front half is still this far from it. That also leaves
// room for the back half, whichever way the horse turns.
pub const margin = 110.0

// How near to its middle an actor has to come to hit a mark, or to knock over a prop.
pub const mark_radius = 80.0
pub const prop_radius = 45.0

pub table Edge | label: Str {
  pit          | "orchestra pit"
  backcloth    | "backcloth"
  wings        | "wings"
}

pub table PropKind | label: Str {
  churn            | "milk churn"
  beanstalk        | "beanstalk"
  cake             | "wedding cake"
  dame             | "Dame"
}

pub data Prop { key kind: PropKind, at: Vector }

pub fn Prop.is_hit_by(self, actor: Vector) -> Bool { @at.distance_to(actor) <= prop_radius }

// The nearest place that's at least `inset` from every edge.
pub fn kept_within(place: Vector, inset: F64) -> Vector {
  Vector {
    x: place.x.clamp(inset - half_width, half_width - inset),
    y: place.y.clamp(inset, depth - inset),
  }
}

// The edge that would stop the front half from stepping to this place.
pub fn edge_at(place: Vector) -> Edge? {
  if place.y < margin { return :pit }
  if place.y > depth - margin { return :backcloth }
  if place.x.abs() > half_width - margin { :wings } else { none }
}

expect edge_at(Vector { x: 450.0, y: 110.0 }) is none
expect edge_at(Vector { x: -451.0, y: 300.0 }) == :wings
expect edge_at(Vector { y: 109.0 }) == :pit
expect edge_at(Vector { y: 551.0 }) == :backcloth
