// Where each foot is. Both pictures use these poses, so the audience sees the steps that the player
// saw.
import math { tau }
import ./rules/frame { Frame }
import ./rules/mind { Mind }
import ./rules/routine { Routine }
import ./rules/vector { Vector }
import ./telltales { looks_only_like }

pub const ticks_per_beat = 30

// `at` is from its owner's point of view, and `turn` is the degrees that the toe points to the
// left.
pub data Foot { at: Vector, turn: F64, lift: F64 = 0.0 }
pub data Feet { left: Foot, right: Foot }

pub const standing = Feet {
  left: Foot { at: Vector { x: -17.0 }, turn: 10.0 },
  right: Foot { at: Vector { x: 17.0 }, turn: -10.0 },
}

pub fn front_feet(mind: Mind) -> Feet {
  // From an opening step's eighth tick until he commits, his feet give away that very routine.
  claim if 7 <= mind.age < mind.commits_at { looks_only_like(result, mind.routine) }

  if not mind.is_committed() { return opening_step(mind.routine, mind.age) }

  (routine, ticks) = (mind.routine, mind.age - mind.commits_at)
  match routine {
    :cancan => kicks(ticks)
    :bow => telltale(:bow, 1.0)
    else => strides(Vector { x: routine.rightward, y: routine.forward }, ticks)
  }
}

pub fn hind_feet(now: Frame) -> Feet {
  horse = now.horse
  if horse.kicked_for > 0 {
    kicks(horse.kicked_for)
  } else {
    strides(horse.hind_velocity, now.tick)
  }
}

// He strikes the pose at once, and then repeats it on each beat without ever quite leaving it, so
// that it can be read at any moment.
fn opening_step(routine: Routine, ticks: Int) -> Feet {
  claim if ticks >= 7 { looks_only_like(result, routine) }

  arrival = F64(min(ticks + 1, 8)) / 8.0
  swing = 0.75 - 0.25 * beat_angle(ticks).cos()

  // The swing is always in this range, but the prover can't follow a cosine.
  telltale(routine, arrival * swing.max_ignoring_nan(0.5).min_ignoring_nan(1.0))
}

// The pose that gives a routine away. `amount` goes from 0 for standing to 1 for the full pose.
pub fn telltale(routine: Routine, amount: F64) -> Feet {
  claim if 0.5 <= amount <= 1.0 { looks_only_like(result, routine) }

  Feet { left, right } = standing
  match routine {
    :trot => Feet { left: left.moved(amount, y: 30.0, lift: 5.0), right }
    :gallop => Feet { left, right: right.moved(amount, x: 3.0, y: -44.0, lift: 3.0) }
    :reverse_trot => both(left.moved(amount, x: -10.0, turn: -68.0))
    :wheel_left => Feet { left: left.moved(amount, x: -8.0, turn: 80.0), right }
    :wheel_right => Feet { left, right: right.moved(amount, x: 8.0, turn: -80.0) }
    :sidestep_left => Feet { left: left.moved(amount, x: -38.0, turn: -10.0), right }
    :sidestep_right => Feet { left, right: right.moved(amount, x: 38.0, turn: 10.0) }
    :cancan => both(left.moved(amount, x: 4.0, turn: 38.0, lift: 7.0))
    :bow => Feet { left, right: right.moved(amount, x: -52.0, y: -32.0, turn: 40.0) }
  }
}

fn strides(velocity: Vector, ticks: Int) -> Feet {
  reach = velocity * (beat_angle(ticks).sin() * 9.0)
  rise = beat_angle(ticks).cos() * velocity.length() * 7.0
  Feet {
    left: standing.left.moved(1.0, x: reach.x * 0.6, y: reach.y, lift: max(rise, 0.0)),
    right: standing.right.moved(1.0, x: -reach.x * 0.6, y: -reach.y, lift: max(-rise, 0.0)),
  }
}

// The legs take turns, with a kick to each beat.
fn kicks(ticks: Int) -> Feet {
  swing = (beat_angle(ticks) / 2.0).sin()
  Feet {
    left: standing.left.moved(max(swing, 0.0), x: -18.0, y: 42.0, lift: 44.0),
    right: standing.right.moved(max(-swing, 0.0), x: 18.0, y: 42.0, lift: 44.0),
  }
}

pub fn beat_angle(ticks: Int) -> F64 { F64(ticks) / F64(ticks_per_beat) * tau }

// The right foot mirrors the left.
fn both(left: Foot) -> Feet {
  Feet { left, right: Foot { ..left, at: Vector { ..left.at, x: -left.at.x }, turn: -left.turn } }
}

fn Foot.moved(
  self,
  amount: F64,
  x: F64 = 0.0,
  y: F64 = 0.0,
  turn: F64 = 0.0,
  lift: F64 = 0.0,
) -> Foot {
  Foot { at: @at + Vector { x, y } * amount, turn: @turn + turn * amount, lift: lift * amount }
}
