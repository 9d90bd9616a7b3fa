import ./routine { Routine }

const center = Vector { y: 300.0 }
const forward = Vector { y: 1.0 }
const rightward = Vector { x: 1.0 }

// The horse starts at center stage, facing the audience's right. An opening step lasts 60 ticks.
fn danced(routine: Routine, legs: Vector, ticks: Int = 180, spotlight: Vector? = none) -> Horse {
  var horse = Horse(center, -90.0), mind = Mind(routine, 60)
  for _ in 0..ticks {
    _ = horse.lead(mind, spotlight)
    horse.follow(Input(legs), false)
    mind = mind.next(Pull {}, [], routine)
  }

  horse
}

test "each routine goes the way that its name says" {
  expect danced(:trot, Vector {}).front.distance_to(Vector { x: 192.0, y: 300.0 }) < 0.1
  expect danced(:gallop, Vector {}).front.distance_to(Vector { x: 282.0, y: 300.0 }) < 0.1
  expect danced(:reverse_trot, Vector {}).front.distance_to(Vector { x: -168.0, y: 300.0 }) < 0.1
  expect danced(:sidestep_left, Vector {}).front.distance_to(Vector { y: 474.0 }) < 0.1
  expect danced(:sidestep_right, Vector {}).front.distance_to(Vector { y: 126.0 }) < 0.1
  expect danced(:wheel_left, Vector {}).heading == 0.0
  expect danced(:wheel_right, Vector {}).heading == -180.0
}

test "being dragged strains the cloth, but isn't a pull" {
  horse = danced(:gallop, Vector {})
  expect horse.strain() > 90
  expect horse.pull(Vector {}).force == 0 and horse.pull(forward).force == 0
  expect horse.pull(forward * -1.0).force > 90
}

test "when he wheels left, the back half keeps its place by swinging right" {
  expect danced(:wheel_left, forward + rightward).strain() < 10
  expect danced(:wheel_left, forward - rightward).strain() > 58
}

test "leaning to one side is a pull to that side" {
  pull = danced(:trot, rightward, ticks: 30).pull(rightward)
  expect pull.direction == :right and 32 <= pull.force < 58
}

test "walking into him bunches the cloth without straining it" {
  horse = danced(:bow, forward)
  expect horse.front.distance_to(horse.hind).is_near(58.0, 0.1)
  expect horse.strain() == 0 and not horse.is_in_step(Mind(:bow, 60))
}

test "he veers toward a spotlight only if he can see it" {
  expect danced(:trot, forward, spotlight: Vector { x: 400.0, y: 450.0 }).front.y > 330.0
  expect danced(:trot, forward, spotlight: Vector { x: -400.0, y: 450.0 }).heading == -90.0
}

test "neither half ever leaves the boards" (routine: Routine, x: i8, y: i8) {
  horse = danced(routine, Vector { x: F64(x), y: F64(y) }, ticks: 720)
  expect stage.edge_at(horse.front) is none
  expect horse.hind.x.abs() < stage.half_width and 0.0 < horse.hind.y < stage.depth
}

test "a pull is the part of the stretch that lies along the held keys" {
  // He faces the backcloth, and the player is 30 cm to the left of their place and 40 cm behind it.
  horse = Horse { front: center, heading: 0.0, hind: Vector { x: -30.0, y: 160.0 } }
  (x, y, force) = each(
    (-1, 1, 0),
    (0, 1, 0),
    (1, 1, 0),
    (-1, 0, 30),
    (0, 0, 0),
    (1, 0, 0),
    (-1, -1, 49),
    (0, -1, 40),
    (1, -1, 7),
  )
  expect horse.strain() == 50
  expect horse.pull(Vector { x: F64(x), y: F64(y) }).force == force
}

test "a pull is to one side if a sideways key is held, and is otherwise backward" {
  horse = Horse(center, 0.0)
  expect horse.pull(Vector { x: -1.0, y: -1.0 }).direction == :left
  expect horse.pull(Vector { x: 1.0, y: -1.0 }).direction == :right
  expect horse.pull(Vector { y: -1.0 }).direction == :back
}
