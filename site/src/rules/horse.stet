// Two actors, and the cloth between them.
import ./mind { Mind, Pull }
import ./routine { Routine }
import ./stage { Prop }
import ./vector { Vector }

// How far behind the front half the back half stands when the cloth hangs easy.
pub const body_length = 100.0

// The back half is in step while it's within this distance of that place.
pub const step_tolerance = 30.0

const closest_gap = 58.0
const hind_speed = 1.8
const hind_inset = 10.0

// Each tick, the legs gain this share of the speed that they lack, and the cloth takes up this
// share of its stretch.
const agility = 0.3
const elasticity = 1.0 / 45.0

// On a straight run he veers toward a spotlight that's no more than this many degrees to one side.
const field_of_view = 60.0
const veer_per_tick = 0.25

// What the player is holding. `legs` is a direction from the horse's own point of view. `keys`
// names each direction key or touch button that's down, even if two agree or cancel out.
pub data Input {
  legs: Vector = Vector {},
  keys: List<Text> = [],
  is_kicking: Bool = false,
  // Go has been pressed since the last tick. Keeping it down isn't another press.
  says_go: Bool = false,
} where legs == Vector {} or not keys.is_empty()

// Holds the arrow keys for this direction.
pub fn Input.new(legs: Vector, is_kicking: Bool = false) -> Input {
  var keys = List<Text>()
  if legs.x != 0.0 {
    keys.push(if legs.x < 0.0 { "ArrowLeft" } else { "ArrowRight" })
  }

  if legs.y != 0.0 {
    keys.push(if legs.y < 0.0 { "ArrowDown" } else { "ArrowUp" })
  }

  Input { legs, keys, is_kicking }
}

pub data Horse {
  front: Vector,
  // The degrees that he has turned to his left from facing the backcloth.
  heading: F64,
  hind: Vector,
  // This is from the horse's own point of view.
  hind_velocity: Vector = Vector {},
  // How many ticks in a row the back half has been kicking for.
  kicked_for: Int = 0,
}

pub fn Horse.new(front: Vector, heading: F64) -> Horse {
  Horse { front, heading, hind: front + Vector { y: -body_length }.turned(heading) }
}

// Where a place on the stage is from the front half's point of view.
pub fn Horse.relative(self, place: Vector) -> Vector { (place - @front).turned(-@heading) }

pub fn Horse.is_on(self, mark: Vector) -> Bool { @front.distance_to(mark) <= stage.mark_radius }

pub fn Horse.hits(self, prop: Prop) -> Bool { prop.is_hit_by(@front) or prop.is_hit_by(@hind) }

// How far the back half is from where it belongs.
pub fn Horse.offset(self) -> Vector { @relative(@hind) + Vector { y: body_length } }

// Cloth that's bunched up isn't stretched.
pub fn Horse.stretch(self) -> Vector {
  offset = @offset()
  Vector { x: offset.x, y: min(offset.y, 0.0) }
}

pub fn Horse.strain(self) -> Int { @stretch().length().to_int_clamped(low: 0) }

// Whether a key is held that takes the back half further from its place, to one side or to the
// rear.
pub spec fn leans_away(offset: Vector, legs: Vector) -> Bool {
  (legs.x < 0.0 and offset.x < 0.0)
    or (legs.x > 0.0 and offset.x > 0.0)
    or (legs.y < 0.0 and offset.y < 0.0)
}

// Only stretch that the player leans into is a pull. Being dragged along isn't.
pub fn Horse.pull(self, legs: Vector) -> Pull {
  claim 0 <= result.force <= @strain()
  claim if result.force > 0 { leans_away(@offset(), legs) }

  Pull {
    // Rounding mustn't make a pull greater than the strain.
    force: @stretch().dot(legs.unit()).to_int_clamped(0, @strain()),
    direction: if legs.x < 0.0 { :left } else if legs.x > 0.0 { :right } else { :back },
  }
}

// Moves the front half through a tick of his routine, and returns the edge that stopped him, if
// any.
pub fn Horse.lead(edit self, mind: Mind, spotlight: Vector?) -> stage.Edge? {
  // He goes nowhere until the opening step is over.
  claim if not mind.is_committed() { identical(self, old self) }

  if mind.is_committed() { @dance(mind.routine, spotlight) } else { none }
}

pub fn Horse.dance(edit self, routine: Routine, spotlight: Vector?) -> stage.Edge? {
  @heading += routine.turn
  if routine is :trot | :gallop and spotlight is some(place) { @veer_toward(place) }

  wanted = @front + Vector { x: routine.rightward, y: routine.forward }.turned(@heading)
  @front = stage.kept_within(wanted, stage.margin)
  stage.edge_at(wanted)
}

fn Horse.veer_toward(edit self, place: Vector) {
  bearing = @relative(place).bearing()
  if bearing.abs() <= field_of_view { @heading += bearing.clamp(-veer_per_tick, veer_per_tick) }
}

// Moves the back half through a tick. Once the costume has split, no cloth draws it along.
pub fn Horse.follow(edit self, input: Input, is_split: Bool) {
  @kicked_for = if input.is_kicking { @kicked_for + 1 } else { 0 }
  @hind_velocity += (input.legs.unit() * hind_speed - @hind_velocity) * agility

  var place = @relative(@hind) + @hind_velocity
  if not is_split {
    place -= @offset() * elasticity
    place.y = min(place.y, -closest_gap)
  }

  @hind = stage.kept_within(@front + place.turned(@heading), hind_inset)
}

// The back half keeps its place, and kicks in the cancan and at no other time.
pub fn Horse.is_in_step(self, mind: Mind) -> Bool {
  @offset().length() <= step_tolerance and (@kicked_for > 0) == (mind.routine == :cancan)
}
