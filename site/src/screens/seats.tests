import test_tabs { BrowserTab, becomes_true, css, wait }
import ../footwork
import ../helpers { feet_in, place_of, start, tally, tear_the_costume, transform_of }
import ../house/anatomy
import ../rules/helpers as rule_helpers { Hold, played_out }
import ../rules/performance { Performance }
import ../rules/vector { Vector }

with test_tabs

// Works out from the inside picture where the audience should see each half.
fn expected_places(tab: BrowserTab) -> List<Vector> {
  (floor, partner) = (place_of(tab, ".floor"), place_of(tab, ".partner"))
  hind = Vector { x: -floor.x, y: floor.y }
  front =
    hind + Vector { x: partner.x, y: -partner.y }.turned(transform_of(tab, ".floor", "rotate")[0])
  [front, hind].map(
    place => Vector { x: place.x, y: 630.0 } * (1500.0 / (1500.0 + place.y)) - Vector { y: 40.0 }
  )
}

fn are_halves_seen_at(tab: BrowserTab, places: [Vector]) -> Bool {
  // The pictures round to a tenth.
  place_of(tab, ".front-half").distance_to(places[0]) < 0.25
    and place_of(tab, ".back-half").distance_to(places[1]) < 0.25
}

test "the audience sees both halves in each place that the player was shown, in order" {
  set_time_limit(120s)
  tab = start("Dress Rehearsal")
  var seen = List<List<Vector>>()
  for key in ["up", "up", "up", "right", "up", "down", "left"] {
    tab.key_down(key)
    wait(700ms)
    tab.key_up(key)
    seen.push(expected_places(tab))
  }

  tear_the_costume(tab)

  tab.click("Pause the replay")
  for i, places in seen {
    // A wait is 42 ticks, and the picture can be up to two frames of three ticks behind the clock.
    latest = (i + 1) * 42
    expect 7.any_below(lag => {
      tab.type("Place in the replay", "{latest - lag}")
      are_halves_seen_at(tab, places)
    })
  }
}

test "both of the replay's pictures draw the very frame that's asked for" {
  set_time_limit(120s)

  // With one key held throughout, the rehearsal is over before he has had a random idea.
  expected = played_out(Performance(:rehearsal, 0), [Hold { key: :left }])
  tab = start("Dress Rehearsal", frame_rate: 4)
  tear_the_costume(tab)
  tab.click("Pause the replay")
  expect tab.attribute("Place in the replay", "max") == "{expected.frames.size - 1}"

  // He's tugged out of a trot, wheels left as the costume splits, and goes on to a cancan.
  for tick in [20, 0, 100, 101, 200, 270, 199, 340, expected.frames.size - 1] {
    now = expected.frames[tick]
    tab.type("Place in the replay", "{tick}")
    outlines = anatomy.pose(now).map(shape => shape.outline())
    expect tab.count(css(".horse path")) == outlines.size + 1
    expect tab.attribute(css(".horse path:first-child"), "d") == outlines.join("")
    for i in 0..outlines.size by 9 {
      expect tab.attribute(css(".horse path:nth-child({i + 2})"), "d") == outlines[i]
    }

    expect are_halves_seen_at(tab, expected_places(tab))
    expect transform_of(tab, ".floor", "rotate") == [now.horse.heading]
    (drawn, feet) = (feet_in(tab, ".partner"), footwork.front_feet(now.mind))
    expect drawn.left.at.x.is_near(feet.left.at.x, 0.1)
    expect drawn.left.turn.is_near(feet.left.turn, 0.1)
    expect place_of(tab, ".left-hoof").x.is_near(footwork.hind_feet(now).left.at.x, 0.1)
  }
}

test "the replay plays by itself, pauses, stops at its end, and starts again from there" {
  tab = start("Dress Rehearsal", frame_rate: 8)
  tear_the_costume(tab)
  wait(2300ms)
  tab.click("Pause the replay")
  wait(3s)
  expect tab.texts(css(".clock")) == ["0:02 / 0:07"]
  tab.click("Play the replay")
  wait(6s)
  expect tab.texts(css(".clock")) == ["0:07 / 0:07"]
  tab.click("Play the replay")
  wait(1500ms)
  expect tab.texts(css(".clock")) == ["0:01 / 0:07"]
}

test "the spotlight and the audience follow the replay, backward as well as forward" {
  tab = start("Dress Rehearsal", frame_rate: 10)
  wait(4500ms)
  tear_the_costume(tab)
  tab.click("Pause the replay")

  // He reaches the first mark after 150 ticks of opening step, and 170 cm at 1.6 cm a tick.
  tab.type("Place in the replay", "256")
  expect tab.count(css(".audience.clapping")) == 1
  expect place_of(tab, ".spotlight") == Vector { x: 154.6, y: 447.1 }
  tab.type("Place in the replay", "255")
  expect tab.count(css(".audience.watching")) == 1
  expect place_of(tab, ".spotlight") == Vector { x: -112.1, y: 503.1 }
}

// He drags the player through a trot to the first mark, and is then tugged out of the cancan.
fn short_disaster() -> BrowserTab {
  tab = start("Dress Rehearsal", frame_rate: 10)
  wait(5500ms)
  tear_the_costume(tab)
  tab
}

test "the review reports what happened" {
  tab = short_disaster()
  expect tab.is_visible("A Show of Two Halves") and tab.texts(css(".stars")) == ["☆☆☆☆☆"]
  expect tab.has_text(css(".story"), "danced 0 of 1 routine in step, and found 1 of its 4 marks")
  expect tab.has_text(css(".story"), "counted 1 change of mind and 0 crashes")
}

test "the review says in words that no routine was finished" {
  tab = start("Matinée", frame_rate: 4)
  tear_the_costume(tab)
  expect tab.texts(css(".story")) == [
    "The animal didn't finish a single routine, and found 0 of its 5 marks. Our critic counted 1 change of mind and 0 crashes. Several children will need it explained.",
  ]
}

test "a highlight plays from just before its moment" {
  tab = short_disaster()
  tab.click("Pause the replay")
  expect tab.texts(css(".highlights button"))
    == ["0:04 Into spotlight 1", "0:08 One horse becomes two"]
  tab.click("0:04 Into spotlight 1")
  expect not tab.has_text(css(".caption"), "spotlight")
  wait(1700ms)
  expect tab.texts(css(".caption")) == ["Into spotlight 1"]
  expect are_halves_seen_at(tab, expected_places(tab))
}

test "going on again starts afresh, and leads to a new replay" {
  set_time_limit(120s)
  tab = short_disaster()
  wait(1s)
  tab.click("Go on again")
  expect tally(tab) == ["0 of 4", "10", "1:20"]
  tear_the_costume(tab)
  expect tab.texts(css(".highlights button")) == ["0:03 One horse becomes two"]
  expect tab.has_text(css(".clock"), "/ 0:07")
}

test "a prop that's knocked over lies down from that moment in the replay" {
  set_time_limit(120s)
  tab = start("Dress Rehearsal", frame_rate: 4)
  expect becomes_true(80s, () => tab.has_text(css(".news"), "clang"))
  tear_the_costume(tab)

  crash = tab.texts(css(".highlights button")).first_where(label => label.contains("milk churn"))
  tab.click(crash else panic("the crash isn't a highlight"))
  expect transform_of(tab, ".prop-churn", "rotate") == [0.0]
  wait(2500ms)
  expect transform_of(tab, ".prop-churn", "rotate") == [88.0]
  expect transform_of(tab, ".prop-beanstalk", "rotate") == [0.0]
}
