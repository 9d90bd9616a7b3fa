// Poses the horse for a frame. Each half stands just where it was recorded, and the rest hangs on
// that.
import ../footwork { Feet, beat_angle }
import ../rules/frame { Frame }
import ../rules/horse { body_length }
import ./head { head_and_neck }
import ./legs { front_leg, hind_leg }
import ./perspective { Spot }
import ./sausage { Part, Sausage, ball, in_painting_order }

const hip_height = 104.0
const girth = 35.0

pub fn pose(now: Frame) -> List<Sausage> {
  heading = now.horse.heading
  (front_feet, hind_feet) = (footwork.front_feet(now.mind), footwork.hind_feet(now))
  chest = Spot {
    floor: now.horse.front,
    height: hip_height + bounce(front_feet) - bowing(now) * 26.0,
  }

  rump = Spot { floor: now.horse.hind, height: hip_height + bounce(hind_feet) }

  legs = [
    front_leg(chest, heading, front_feet.left, -1.0),
    front_leg(chest, heading, front_feet.right, 1.0),
    hind_leg(rump, heading, hind_feet.left, -1.0),
    hind_leg(rump, heading, hind_feet.right, 1.0),
  ]
  body = [
    tail(rump, heading, now.tick),
    haunch(rump, heading),
    haunch(chest, heading + 180.0),
    head_and_neck(chest, now, bowing(now)),
  ]

  if now.seam.is_split() {
    return in_painting_order(legs) + in_painting_order(body + [player(rump, heading, now.tick)])
  }

  // The barrel is painted under the haunches, so that it seems to join them.
  in_painting_order(legs) + barrel(rump, chest).sausages + in_painting_order(body)
}

fn bounce(feet: Feet) -> F64 { min(feet.left.lift + feet.right.lift, 24.0) * 0.4 }

// How low he's bowing, from 0 to 1.
fn bowing(now: Frame) -> F64 {
  if now.mind.routine == :bow and now.mind.is_committed() {
    min(now.mind.progress() * 2.5, 1.0)
  } else {
    0.0
  }
}

// The cloth thins when it's stretched, and humps up like a camel when it's bunched.
fn barrel(rump: Spot, chest: Spot) -> Part {
  excess = rump.floor.distance_to(chest.floor) - body_length
  waist = rump.toward(chest, 0.5).moved(0.0, up: max(-excess, 0.0) * 0.9 - 5.0)
  radius = (girth - 2.0 - excess.abs() * 0.28).clamp(9.0, girth)
  Part {
    at: waist,
    sausages: [
      Sausage(rump, girth, waist, radius, :hide),
      Sausage(waist, radius, chest, girth, :hide),
    ],
  }
}

// Each dapple has its degrees round the haunch, its height and its radius.
const dapples = [
  (62.0, 0.0, 11.0), (125.0, -10.0, 8.0), (160.0, 12.0, 6.0), (235.0, 3.0, 8.0),
  (290.0, -8.0, 12.0),
]

fn haunch(center: Spot, heading: F64) -> Part {
  var sausages: List<Sausage> = [ball(center, girth, :hide)]
  for (degrees, up, radius) in dapples {
    spot = center.moved(heading + degrees, forward: 23.0, up: up)

    // A dapple dwindles as it goes round to the far side.
    facing = min((center.floor.y - spot.floor.y) / 12.0, 1.0)
    if facing > 0.2 { sausages.push(ball(spot, radius * facing, :dapple)) }
  }

  Part { at: center, sausages }
}

fn tail(rump: Spot, heading: F64, tick: Int) -> Part {
  swish = (beat_angle(tick) / 2.0).sin()
  root = rump.moved(heading, forward: -32.0, up: 17.0)
  arch = root.moved(heading, forward: -19.0, rightward: swish * 5.0, up: 3.0)
  tip = arch.moved(heading, forward: swish * 6.0 - 10.0, rightward: swish * 15.0, up: -50.0)
  Part {
    at: root,
    sausages: [
      Sausage(root, 4.0, arch, 10.0, :hair),
      Sausage(arch, 10.0, tip, 3.0, :hair),
      ball(root, 6.0, :red),
    ],
  }
}

// The player, who is now on view in an undershirt, and can only wave.
fn player(rump: Spot, heading: F64, tick: Int) -> Part {
  waist = rump.moved(heading, forward: 14.0, up: 18.0)
  shoulders = waist.moved(heading, forward: 10.0, up: 36.0)
  face = shoulders.moved(0.0, up: 31.0)
  elbow = shoulders.moved(0.0, rightward: 36.0, up: 8.0)
  hand = elbow.moved(0.0, rightward: 6.0 + beat_angle(tick).sin() * 12.0, up: 28.0)
  Part {
    at: rump.moved(0.0, forward: 2.0),
    sausages: [
      Sausage(shoulders, 7.0, elbow, 5.0, :skin),
      Sausage(elbow, 5.0, hand, 6.5, :skin),
      Sausage(waist, 19.0, shoulders, 17.0, :white),
      ball(face.moved(0.0, up: 6.0), 16.0, :hair),
      ball(face, 15.0, :skin),
      ball(face.moved(0.0, rightward: -5.5, up: 3.0), 2.2, :black),
      ball(face.moved(0.0, rightward: 5.5, up: 3.0), 2.2, :black),
      ball(face.moved(0.0, up: -6.5), 4.0, :red),
    ],
  }
}
