import ./vector { Vector }

const left = Vector { x: -1.0 }
const right = Vector { x: 1.0 }
const back = Vector { y: -1.0 }

// Holds each direction for its ticks from the start of the rehearsal, and gives the tick of each
// change of mind, with what he changed to.
fn changes_of_mind(holds: [(Vector, Int)]) -> List<(Int, Routine)> {
  var performance = Performance(:rehearsal, 0)
  for (legs, ticks) in holds {
    for _ in 0..ticks { performance.advance(Input(legs)) }
  }

  performance.frames.filter(gives_in).map(now => (now.tick, now.mind.routine))
}

fn gives_in(now: Frame) -> Bool { now.events.any(event => event is :talked_out_of(_)) }

test "a second tug counts though the fingers overlap" {
  changes = changes_of_mind([(back, 45), (back + right, 3), (right, 51)])
  expect changes.map(change => change.1) == [:reverse_trot, :wheel_right]
  expect changes[0].0 == 37 and changes[1].0 < 100
}

test "letting go of half of a diagonal doesn't start a new tug" {
  expect changes_of_mind([(back + right, 45), (back, 100)]) == [(37, :wheel_right)]
}

test "one key changes his mind once, however long it's held" {
  expect changes_of_mind([(left, 140)]) == [(37, :wheel_left)]
}
