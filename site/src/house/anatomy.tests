import ../rules/helpers { ragged_performance, understudy_performance }
import ../rules/show { Show }
import ../rules/vector { Vector }

test "the horse's two haunches are drawn exactly over the recorded places" {
  frames = understudy_performance(:gala, 1).frames
  for tick in 0..frames.size by 7 {
    now = frames[tick]
    haunches = pose(now).filter(shape => shape.from_radius == girth and shape.from == shape.to)
    places = haunches.map(shape => shape.from.floor)
    expect places.size == 2 and places.has(now.horse.front) and places.has(now.horse.hind)
  }
}

// Frames from all through three shows, in which he faces every way and the costume splits.
fn assorted_frames() -> List<Frame> {
  performances =
    [understudy_performance(:gala, 1)] + Show.all.map(show => ragged_performance(show, 1))
  frames: List<Frame> =
    performances.flat_map(performance => performance.frames.filter(now => now.tick % 13 == 0))
  expect frames.any(now => now.seam.is_split()) and frames.any(now => now.horse.kicked_for > 0)
  expect frames.any(now => Vector { y: 1.0 }.turned(now.horse.heading).x < -0.9)
  frames
}

fn points_along(shape: Sausage, heading: F64) -> Bool {
  (shape.to.floor - shape.from.floor).unit().distance_to(Vector { y: 1.0 }.turned(heading)) < 0.001
}

test "the head points the way that he was recorded as facing, and the tail the other way" {
  for now in assorted_frames() {
    shapes = pose(now)
    neck = shapes.first_where(shape => shape.from_radius == 23.0) else panic("it has no neck")
    expect points_along(neck, now.horse.heading)

    // He may glance a little to one side.
    muzzle = shapes.first_where(shape => shape.paint == :muzzle) else panic("it has no muzzle")
    expect now.horse.relative(muzzle.from.floor).bearing().abs() < 15.0

    tail_root = now.horse.hind - Vector { y: 32.0 }.turned(now.horse.heading)
    expect shapes.any(
      shape => shape.paint == :hair and shape.from.floor.distance_to(tail_root) < 0.001
    )
  }
}

test "the audience sees his shoes placed, turned and lifted just as the player did" {
  for now in assorted_frames() {
    shoes = pose(now).filter(shape => shape.paint == :black and shape.from != shape.to)
    feet = footwork.front_feet(now.mind)
    expect shoes.size == 2
    for foot in [feet.left, feet.right] {
      expect shoes.any(shoe => {
        now.horse.relative(shoe.from.floor).distance_to(foot.at) < 0.001
          and points_along(shoe, now.horse.heading + foot.turn)
          and shoe.from.height.is_near(6.0 + foot.lift * 1.3, 0.001)
      })
    }
  }
}

test "the hooves step and kick from the player's recorded place" {
  for now in assorted_frames() {
    hooves = pose(now).filter(shape => shape.paint == :hoof)
    feet = footwork.hind_feet(now)
    expect hooves.size == 2
    for foot in [feet.left, feet.right] {
      place = now.horse.hind + foot.at.turned(now.horse.heading)
      expect hooves.any(hoof => {
        hoof.from.toward(hoof.to, 0.3).floor.distance_to(place) < 0.001
          and points_along(hoof, now.horse.heading)
          and hoof.from.height.is_near(6.0 + foot.lift * 1.3, 0.001)
      })
    }
  }
}

test "a barrel joins the two halves until the last stitch goes, and then the player is on view" {
  for now in assorted_frames() {
    shapes = pose(now)
    barrel_halves = shapes.filter(
      shape => shape.from != shape.to and max(shape.from_radius, shape.to_radius) == girth
    )
    expect shapes.any(shape => shape.paint == :skin) == (now.seam.stitches == 0)
    if now.seam.stitches == 0 {
      expect barrel_halves.is_empty()
    } else {
      [rear, fore] = barrel_halves else panic("the barrel isn't in two halves")
      expect rear.from.floor == now.horse.hind and fore.to.floor == now.horse.front
      expect rear.to == fore.from
    }
  }
}
