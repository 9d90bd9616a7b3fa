// What each opening step has to look like for a player to read it. This follows the crib sheet's
// words, and shares nothing with the code that poses the feet.
import ./footwork { Feet, Foot }
import ./rules/routine { Routine }

pub fn looks_like(feet: Feet, routine: Routine) -> Bool {
  (left, right) = (feet.left, feet.right)
  match routine {
    :trot => left.at.y > 12.0 and is_planted(right, 17.0)
    :gallop => right.at.y < -18.0 and right.at.x > 10.0 and is_planted(left, -17.0)
    :reverse_trot => left.turn < -20.0 and right.turn > 20.0
    :wheel_left => left.turn > 45.0 and is_planted(right, 17.0)
    :wheel_right => right.turn < -45.0 and is_planted(left, -17.0)
    :sidestep_left => left.at.x < -34.0 and is_planted(right, 17.0)
    :sidestep_right => right.at.x > 34.0 and is_planted(left, -17.0)
    :cancan => left.turn > 25.0 and right.turn < -25.0
    :bow => right.at.x < -5.0 and right.at.y < -12.0 and is_planted(left, -17.0)
  }
}

pub spec fn looks_only_like(feet: Feet, routine: Routine) -> Bool {
  every other: Routine { looks_like(feet, other) == (other == routine) }
}

// The foot is in its usual place, and points more or less ahead.
fn is_planted(foot: Foot, x: F64) -> Bool {
  x - 1.0 < foot.at.x < x + 1.0 and -1.0 < foot.at.y < 1.0 and -15.0 < foot.turn < 15.0
}
