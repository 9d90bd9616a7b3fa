// The proofs stop at sines and cosines. These tests go on from there to places on the stage.
import ./helpers { ragged_performance }
import ./horse { Horse }
import ./show { Show }

// How far a move across the stage goes to his right, and how far ahead of him.
fn as_he_sees_it(horse: Horse, x: F64, y: F64) -> (F64, F64) {
  angle = y.atan2(x) - horse.heading.to_radians()
  (x.hypot(y) * angle.cos(), x.hypot(y) * angle.sin())
}

test "the warning follows the distance between the two recorded places" (show: Show, seed: Int) {
  for now in ragged_performance(show, seed).frames {
    (x, y) = (now.horse.hind.x - now.horse.front.x, now.horse.hind.y - now.horse.front.y)
    expect x.hypot(y) < 1999.0
    if now.seam.is_split() { continue }

    (aside, ahead) = as_he_sees_it(now.horse, x, y)
    stretch = aside.hypot(min(ahead + 100.0, 0.0))
    expect stretch.is_near(58.0, 0.001) or now.seam.is_warning() == (stretch > 58.0)

    // However he's facing, nobody gets this far from him unwarned.
    expect x.hypot(y) < 158.001 or now.seam.is_warning()
  }
}
