// The proofs stop at sines and cosines. These tests go on from there to places on the stage.
import ./helpers { ragged_performance }
import ./horse { Horse }
import ./routine { Routine }
import ./show { Show }
import ./stage

// How far a move across the stage goes to his right, and how far ahead of him.
fn as_he_sees_it(horse: Horse, x: F64, y: F64) -> (F64, F64) {
  angle = y.atan2(x) - horse.heading.to_radians()
  (x.hypot(y) * angle.cos(), x.hypot(y) * angle.sin())
}

test "the warning follows the distance between the two recorded places" (show: Show, seed: Int) {
  for now in ragged_performance(show, seed, is_hasty: each(false, true)).frames {
    (x, y) = (now.horse.hind.x - now.horse.front.x, now.horse.hind.y - now.horse.front.y)
    expect x.hypot(y) < 1999.0
    if now.seam.is_split() { continue }

    (aside, ahead) = as_he_sees_it(now.horse, x, y)
    stretch = aside.hypot(min(ahead + 100.0, 0.0))
    expect stretch.is_near(58.0, 0.001) or now.seam.is_warning() == (stretch > 58.0)

    // However he's facing, nobody gets this far from him unwarned.
    expect x.hypot(y) < 158.001 or now.seam.is_warning()
  }
}

// Which way a routine's name says that he goes: to his right, ahead, and turning to his left.
table way_of(routine: Routine) -> (Int, Int, Int) {
  :trot or :gallop => (0, 1, 0)
  :reverse_trot    => (0, -1, 0)
  :wheel_left      => (0, 1, 1)
  :wheel_right     => (0, 1, -1)
  :sidestep_left   => (-1, 0, 0)
  :sidestep_right  => (1, 0, 0)
  :cancan or :bow  => (0, 0, 0)
}

// Veering toward a spotlight is too slight to count as a turn.
fn way(amount: F64) -> Int {
  if amount > 0.3 { 1 } else if amount < -0.3 { -1 } else { 0 }
}

test "he dances the routine that he showed, unless an edge stops him" (show: Show, seed: Int) {
  frames = ragged_performance(show, seed, is_hasty: each(false, true)).frames
  for tick in 1..frames.size {
    (was, now, mind) = (frames[tick - 1].horse, frames[tick].horse, frames[tick].mind)
    is_at_edge = now.front != stage.kept_within(now.front, stage.margin + 0.001)
    if not mind.is_committed() or is_at_edge { continue }

    (aside, ahead) = as_he_sees_it(now, now.front.x - was.front.x, now.front.y - was.front.y)
    expect (way(aside), way(ahead), way(now.heading - was.heading)) == way_of(mind.routine)
  }
}
