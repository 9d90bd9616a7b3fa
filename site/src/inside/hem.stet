// The shape of the opening at the bottom of the costume, through which the floor is seen. Points
// are in the picture, where the player is at the origin and the partner is above.
import math { pi }
import ../drawing { between }
import ../rules/horse { Horse }
import ../rules/seam
import ../rules/vector { Vector }
import ./framing { partner_place }

// Each end of the opening has this many pleats, and so does each side.
pub const pleats_per_part = 12

const hind_radius = Vector { x: 74.0, y: 44.0 }
const front_radius = Vector { x: 90.0, y: 84.0 }

// The hem comes no nearer to him than this, or it would hide part of an opening step.
const footroom = 76.0

// A pleat runs from the hem out to a point that's fixed to the player. `tension` is 1 at the
// warning.
pub data Pleat { hem: Vector, anchor: Vector }
pub data Hem { pleats: List<Pleat>, tension: F64 }

pub fn Pleat.at(self, share: F64) -> Vector { between(@hem, @anchor, share) }

// The pleats go clockwise: up the left side, round the partner, down the right and round the
// player.
pub fn Hem.new(horse: Horse, tick: Int) -> Hem {
  partner = partner_place(horse)
  tension = horse.stretch().length() / F64(seam.warning_strain)
  bunching = max(horse.offset().y, 0.0)

  // Stretched cloth pulls in at the waist and goes smooth. Bunched cloth billows and ripples.
  waist = 12.0 - min(tension, 1.5) * 32.0 + bunching * 0.4
  ripple = max(2.2 - tension * 2.0, 0.3) + bunching * 0.1

  pleats = List.filled_by(4 * pleats_per_part, i => {
    outward = Vector { x: -1.0 }.turned(F64(i) * 90.0 / F64(pleats_per_part) - 45.0)
    flutter = (F64(i) * pi * 0.75 + F64(tick) * 0.05).sin() * ripple
    Pleat {
      hem: clear_of(partner, outline(i, partner, waist) + outward * flutter),
      anchor: Vector { y: -55.0 } + outward * 520.0,
    }
  })

  Hem { pleats, tension }
}

fn outline(index: Int, partner: Vector, waist: F64) -> Vector {
  share = F64(index % pleats_per_part) / F64(pleats_per_part)
  (sine, cosine) = ((share * pi).sin(), (share * pi).cos())
  (hind, front) = (Vector { x: hind_radius.x }, Vector { x: front_radius.x })
  match index / pleats_per_part {
    0 => between(hind * -1.0, partner - front, share) - Vector { x: waist * sine }
    1 => partner - Vector { x: front_radius.x * cosine, y: front_radius.y * sine }
    2 => between(partner + front, hind, share) + Vector { x: waist * sine }
    else => Vector { x: hind_radius.x * cosine, y: hind_radius.y * sine }
  }
}

fn clear_of(partner: Vector, place: Vector) -> Vector {
  away = place - partner
  if away.length() < footroom { partner + away.unit() * footroom } else { place }
}

// The pleats halfway along each side, which is where the seam runs.
pub fn Hem.left_waist(self) -> Pleat { @pleats[pleats_per_part / 2] }
pub fn Hem.right_waist(self) -> Pleat { @pleats[pleats_per_part * 5 / 2] }

test "the opening narrows as the cloth stretches" {
  easy = Horse(Vector {}, 0.0)
  expect Hem(easy, 0).right_waist().hem.x > 90.0
  expect Hem(Horse { ..easy, hind: Vector { y: -158.0 } }, 0).right_waist().hem.x < 65.0
}
