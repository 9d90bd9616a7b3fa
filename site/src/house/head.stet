// The horse's head and neck.
import ../footwork { beat_angle }
import ../rules/frame { Frame }
import ./perspective { Spot }
import ./sausage { Part, Sausage, ball, in_painting_order }

// He glances the way that he means to go, and his head droops for the bow.
pub fn head_and_neck(chest: Spot, now: Frame, bow: F64) -> Part {
  (heading, routine) = (now.horse.heading, now.mind.routine)
  gaze =
    heading + (routine.turn * 30.0 - routine.rightward * 15.0) * min(F64(now.mind.age) / 12.0, 1.0)
  nod = beat_angle(now.tick).sin() * 2.5
  collar = chest.moved(heading, forward: 12.0, up: 22.0)
  skull = chest.moved(heading, forward: 34.0 + bow * 36.0, up: 80.0 - bow * 58.0 + nod)
  muzzle = skull.moved(gaze, forward: 45.0 - bow * 16.0, up: -16.0 - bow * 22.0)

  pieces = [
    Part {
      at: skull,
      sausages: [
        Sausage(collar, 23.0, skull, 17.0, :hide),
        Sausage(skull, 22.0, muzzle, 16.0, :hide),
      ],
    },
    mane(collar, skull, heading),
    nose(muzzle, gaze),
    cheek(skull, gaze, -1.0, now),
    cheek(skull, gaze, 1.0, now),
  ]
  Part { at: skull, sausages: plume(skull, gaze, nod) + in_painting_order(pieces) }
}

fn mane(collar: Spot, skull: Spot, heading: F64) -> Part {
  (low, high) = (
    collar.moved(heading, forward: -20.0, up: 16.0),
    skull.moved(heading, forward: -14.0, up: 16.0),
  )
  Part {
    at: high,
    sausages: List.filled_by(6, i => ball(low.toward(high, F64(i) / 5.0), 9.0, :hair)),
  }
}

fn plume(skull: Spot, gaze: F64, nod: F64) -> List<Sausage> {
  base = skull.moved(gaze, forward: 6.0, up: 24.0)
  [
    Sausage(base, 3.0, base.moved(gaze, forward: 5.0 + nod * 2.0, up: 25.0), 9.0, :red),
    ball(base, 5.0, :gold),
  ]
}

fn nose(muzzle: Spot, gaze: F64) -> Part {
  grin = muzzle.moved(gaze, forward: 7.0, up: -16.0)
  teeth =
    Sausage(grin.moved(gaze, rightward: -5.0), 6.5, grin.moved(gaze, rightward: 5.0), 6.5, :white)
  nostrils = [-7.0, 7.0].map(
    side => ball(muzzle.moved(gaze, forward: 8.0, rightward: side, up: 5.0), 2.6, :hair)
  )

  // It's sorted as if it were nearer, so that it stays in sight until he has turned well away.
  Part {
    at: muzzle.moved(0.0, forward: -32.0),
    sausages: [teeth, ball(muzzle, 18.0, :muzzle)] + nostrils,
  }
}

// An ear and a googly eye, which bulges while the seam strains.
fn cheek(skull: Spot, gaze: F64, side: F64, now: Frame) -> Part {
  ear = skull.moved(gaze, forward: -7.0, rightward: side * 13.0, up: 19.0)
  ear_tip = ear.moved(gaze, forward: -7.0, rightward: side * 7.0, up: 23.0)
  eye = skull.moved(gaze, forward: 8.0, rightward: side * 13.0, up: 7.0)
  pupil = eye.moved(gaze, forward: 2.0, up: (beat_angle(now.tick) + side).sin() * 2.5)
  size = if now.seam.is_warning() { 12.0 } else { 8.5 }
  Part {
    at: eye,
    sausages: [
      Sausage(ear, 7.0, ear_tip, 2.0, :dapple),
      ball(eye, size + 1.5, :black),
      ball(eye, size, :white),
      ball(pupil, 4.0, :black),
    ],
  }
}
