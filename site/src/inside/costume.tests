// The picture inside the costume, as it's drawn on stage.
import test_tabs { BrowserTab, becomes_true, css, wait }
import ../helpers {
  feet_in, gauge, hold_only, is_curtain_falling, keys_called_for, place_of, prompt_box, start,
  transform_of,
}
import ../rules/helpers as rule_helpers { Key }
import ../rules/routine { Routine }
import ../rules/vector { Vector }
import ../telltales { looks_like }

with test_tabs

test "he's a meter ahead, and puts his left foot forward before the floor starts to move" {
  tab = start("Dress Rehearsal")
  wait(2s)
  expect place_of(tab, ".partner") == Vector { y: -100.0 }
  expect place_of(tab, ".partner .left-leg .heel").y < -14.0
  expect place_of(tab, ".partner .right-leg .heel") == Vector { x: 17.0 }
  expect place_of(tab, ".floor") == Vector { x: 480.0, y: 240.0 }
  expect transform_of(tab, ".floor", "rotate") == [-90.0]

  wait(1s)
  expect place_of(tab, ".partner").y < -120.0 and place_of(tab, ".floor").x < 475.0
}

test "a mark that's hit stays on the floor, and the next one appears" {
  tab = start("Dress Rehearsal")
  expect tab.texts(css(".mark.next")) == ["1"]
    and place_of(tab, ".mark.next") == Vector { x: -130.0, y: -240.0 }
  wait(5s)
  expect tab.texts(css(".mark.next")) == ["2"]
    and place_of(tab, ".mark.next") == Vector { x: 200.0, y: -440.0 }
  expect place_of(tab, ".mark.hit") == Vector { x: -130.0, y: -240.0 }
}

// Reads the two numbers of a point in a path.
fn read_point(text: Str) -> Vector {
  numbers = text.split(' ').list().filter_map(word => word.to_float())
  Vector { x: numbers[0], y: numbers[1] }
}

test "there are chalk arrows under his feet, and every arrow points at the next mark" {
  tab = start("Dress Rehearsal", frame_rate: 4)
  wait(5s)
  path = tab.attribute(css(".arrows"), "d") else panic("there are no arrows")

  // An arrow is two strokes, of which the first is its shaft.
  shafts = path.split('M')
    .list()[1..]
    .chunks(2)
    .map(strokes => strokes[0].split('L').list().map(read_point))
  expect shafts.any(shaft => shaft[0].distance_to(Vector { x: -188.0, y: -240.0 }) < 50.0)
  for shaft in shafts {
    to_mark = Vector { x: 200.0, y: -440.0 } - shaft[0]
    expect (shaft[1] - shaft[0]).unit().dot(to_mark.unit()) > 0.99
  }
}

test "the pink lines are where the horse would be stopped, and name what would stop it" {
  tab = start("Dress Rehearsal", frame_rate: 4)
  for (edge, y) in [(".edge-pit", -110.0), (".edge-backcloth", -550.0)] {
    from_center = place_of(tab, edge).turned(transform_of(tab, edge, "rotate")[0])
    expect (place_of(tab, ".edges") + from_center).distance_to(Vector { y }) < 0.1
  }
}

test "the cloth goes taut, then strains, and then shows each stitch that it has lost" {
  tab = start("Dress Rehearsal")
  expect tab.count(css(".taut")) == 0 and tab.count(css(".stitch")) == 10
  tab.key_down("left")
  wait(700ms)
  expect tab.count(css(".taut")) == 1 and tab.count(css(".straining")) == 0
  wait(700ms)
  expect tab.count(css(".straining")) == 1 and tab.count(css(".stitch")) == 10
  wait(850ms)
  expect tab.count(css(".stitch")) == 7 and tab.count(css(".loose-thread")) == 3
}

test "after a tug at the end of a gallop, picture and cloth have room for any opening step" {
  tab = start("Gala Night", frame_rate: 10)
  wait(6s)
  tab.key_down("down")
  expect becomes_true(1s, () => gauge(tab).contains("Opening step"))

  partner = place_of(tab, ".partner")
  expect partner.y < -200.0
  expect tab.attribute(css(".inside"), "viewBox") == "-125 -222 250 300"
  expect (place_of(tab, ".leaning") + partner).y - 70.0 >= -222.0

  // Each Q in the hem's path begins with one of its pleats.
  hem = tab.attribute(css(".hem"), "d") else panic("there's no hem")
  heights = hem.split('Q').list()[1..].filter_map(curve => curve.words().list()[1].to_float())
  expect heights.any(y => y < partner.y - 75.0)
}

test "kicking while pressed up against him doesn't hide the shoe that paws the floor" {
  set_time_limit(120s)
  tab = start("Gala Night")
  tab.key_down("up")
  tab.key_down("space")
  wait(3650ms)
  expect looks_like(feet_in(tab, ".partner"), :gallop)

  // This fails if something else is at that point.
  shoe = tab.bounding_box(css(".partner .right-leg .upper"))
  tab.point_at(css(".partner .right-leg .upper"), shoe.width * 0.75, shoe.height * 0.4)
}

// An SVG is painted in order. shoes.tests sees that the cloth keeps clear of his shoes.
fn is_only_cloth_over_his_shoes(tab: BrowserTab) -> Bool {
  tab.count(css(".leaning:last-child > .left-hoof ~ .partner + .cloth:last-child")) == 1
}

test "nothing of the player's is drawn over his shoes, in any opening step" {
  set_time_limit(120s)
  tab = start("Dress Rehearsal", frame_rate: 4)
  var unseen: List<Routine> = Routine.all, held = List<Key>()
  while not unseen.is_empty() {
    // The gauge names a routine once its opening step is over.
    reading = gauge(tab)
    unseen.retain(routine => not reading.starts_with("The {routine.label}:"))
    is_opening = reading.starts_with("Opening step")
    advice = if is_opening { "↑ and Space" } else { prompt_box(tab) }
    hold_only(tab, keys_called_for(advice), edit held)
    wait(250ms)
    expect is_only_cloth_over_his_shoes(tab)

    if is_curtain_falling(tab) {
      hold_only(tab, [], edit held)
      tab.click("Pause")
      tab.click("Start over")
    }
  }
}
