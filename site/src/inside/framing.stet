// Where the picture inside the costume is aimed. Before it leans, the player's own feet are at its
// origin. The way that the horse faces is up.
import ../drawing { from_above }
import ../rules/frame { Frame }
import ../rules/horse { Horse }
import ../rules/vector { Vector }

// He's drawn no further than this from the picture's origin, which leaves room for any opening
// step.
const furthest_aside = 52.0
const furthest_ahead = 148.0

pub fn partner_place(horse: Horse) -> Vector { from_above(horse.relative(horse.hind) * -1.0) }

// The picture leans after him a little, and then as far as it takes to keep his shoes in sight.
pub fn lean(now: Frame) -> Vector {
  stretch = now.horse.stretch()
  gentle = from_above(stretch.unit()) * min(stretch.length() * 0.35, 40.0)
  if now.seam.is_split() { return gentle }

  partner = partner_place(now.horse)
  Vector {
    x: gentle.x.clamp(-furthest_aside - partner.x, furthest_aside - partner.x),
    y: max(gentle.y, -furthest_ahead - partner.y),
  }
}
