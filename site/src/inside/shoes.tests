// An opening step is only shown if his shoes can be seen.
import ../footwork
import ../rules/frame { Frame }
import ../rules/helpers { ragged_performance }
import ../rules/horse { Horse }
import ../rules/mind { Mind, Pull }
import ../rules/routine { Routine }
import ../rules/show { Show }
import ./framing { lean, partner_place }
import ./hem { Hem }

// Points round the edge of a shoe, each with the height that it's drawn at.
const shoe_edge = [
  (0.0, -28.0, 10.0), (-8.0, -24.0, 10.0), (8.0, -24.0, 10.0), (-11.5, -14.0, 10.0),
  (11.5, -14.0, 10.0), (-7.5, 7.0, 0.0), (7.5, 7.0, 0.0), (0.0, 14.0, 0.0),
]

fn edges_of_shoes(now: Frame) -> List<Vector> {
  feet = footwork.front_feet(now.mind)
  [feet.left, feet.right].flat_map(foot => {
    shoe_edge.map(((x, y, height)) => {
      partner_place(now.horse) + raised(foot, height) + Vector { x, y }.turned(-foot.turn)
    })
  })
}

fn are_shoes_in_picture(now: Frame) -> Bool {
  edges_of_shoes(now).all(edge => {
    drawn = edge + lean(now)
    drawn.x.abs() <= 125.0 and -222.0 <= drawn.y <= 78.0
  })
}

// The hem is drawn as a smooth curve near its pleats, with a line that's 4.5 wide.
fn are_shoes_clear_of_cloth(now: Frame) -> Bool {
  corners = Hem(now.horse, now.tick).pleats.map(pleat => pleat.hem)
  var curve = List<Vector>()
  for i, corner in corners {
    (next, after) = (corners[(i + 1) % corners.size], corners[(i + 2) % corners.size])
    curve.extend([between(corner, next, 0.5), (corner + next * 6.0 + after) / 8.0])
  }

  edges_of_shoes(now).all(edge => is_well_inside(edge, curve, 2.25))
}

fn is_well_inside(place: Vector, polygon: [Vector], margin: F64) -> Bool {
  var crossings = 0
  for i, from in polygon {
    side = polygon[(i + 1) % polygon.size] - from
    nearest = from + side * ((place - from).dot(side) / side.dot(side)).clamp(0.0, 1.0)
    if not (nearest.distance_to(place) >= margin) { return false }

    is_level = (from.y > place.y) != (from.y + side.y > place.y)
    if is_level and from.x + side.x * (place.y - from.y) / side.y > place.x { crossings += 1 }
  }

  crossings % 2 == 1
}

// The player is this far to his right and behind him, and he's this far into an opening step.
fn stretched(aside: Int, behind: Int, routine: Routine, age: Int) -> Frame {
  var mind = Mind(routine, 75)
  for _ in 0..age { mind = mind.next(Pull {}, [], routine) }
  hind = Vector { x: F64(aside), y: F64(-behind) }
  Frame {
    show: :gala,
    tick: aside + age,
    mind,
    horse: Horse { front: Vector {}, heading: 0.0, hind },
  }
}

// This goes well beyond any stretch that has been seen in play, which is 126 aside or 246 behind.
test "his shoes stay in sight through every opening step, however the cloth is stretched" {
  (routine, age) = (Routine.all[each(0..Routine.all.size)], each(0, 15, 30))
  for aside in -160..=160 by 20 {
    for behind in 58..=298 by 20 {
      now = stretched(aside, behind, routine, age)
      expect are_shoes_in_picture(now) and are_shoes_clear_of_cloth(now)
    }
  }
}

fn expect_shoes_in_sight(show: Show, seed: Int, is_hasty: Bool = false) {
  for now in ragged_performance(show, seed, is_hasty).frames {
    if now.tick % 5 != 0 or now.mind.is_committed() or now.seam.is_split() { continue }
    expect are_shoes_in_picture(now) and are_shoes_clear_of_cloth(now)
  }
}

test "his shoes stay in sight through the opening steps of a ragged show" (show: Show, seed: Int) {
  expect_shoes_in_sight(show, seed, is_hasty: each(false, true))
}

test "his shoes stay in sight in a gala that once hid them" { expect_shoes_in_sight(:gala, 91) }

test "the picture is still while the cloth is easy, and doesn't chase him after a split" {
  expect lean(stretched(0, 100, :trot, 0)) == Vector {}

  var now = stretched(0, 400, :trot, 0)
  while not now.seam.is_split() { now.seam = now.seam.next(300) }
  expect lean(now) == Vector { y: 40.0 }
}
