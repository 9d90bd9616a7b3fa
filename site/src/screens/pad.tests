import test_tabs { BrowserTab, css, wait }
import ../helpers {
  gauge, is_in_window, lit_buttons, notes_in, place_of, prompt_box, retake_note, start,
  tear_the_costume, wait_between, wait_for_the_replay,
}

with test_tabs

test "two thumbs hold two buttons, and an interrupted touch lets go of both" {
  set_time_limit(120s)
  tab = start("Dress Rehearsal", frame_rate: 10)
  tab.resize(390, 800)
  tab.finger_down("Left", 20.0, 20.0)
  tab.finger_down("Forward", 20.0, 20.0, finger: 2)
  wait(600ms)
  partner = place_of(tab, ".partner")
  expect partner.x > 15.0 and partner.y > -85.0
  expect lit_buttons(tab) == ["↑", "←"]
  tab.cancel_touch()
  expect lit_buttons(tab) == []
}

test "a button is released even if the pointer has slid off it" {
  set_time_limit(120s)
  tab = start("Dress Rehearsal", frame_rate: 10)
  tab.hover("Kick")
  tab.pointer_down()
  tab.point_at("Kick", 500.0, -300.0)
  expect lit_buttons(tab) == ["Kick"]
  tab.pointer_up()
  expect lit_buttons(tab) == []
}

test "a button that's held as a show ends isn't stuck in its retake, but is held through an R" {
  set_time_limit(120s)
  tab = start("Matinée", frame_rate: 4)
  tab.finger_down("Left", 20.0, 20.0)
  wait_for_the_replay(tab)
  tab.finger_up()
  retake_note(tab, 1)
  expect lit_buttons(tab) == []

  tab.finger_down("Kick", 20.0, 20.0)
  tab.press("r")
  expect lit_buttons(tab) == ["Kick"]
  tab.finger_up()
  expect lit_buttons(tab) == []
}

test "every screen fits a phone" {
  set_time_limit(120s)
  tab = start("Dress Rehearsal", frame_rate: 4)
  tab.resize(360, 640)
  pad = tab.bounding_box(css(".pad"))
  expect is_in_window(pad, 360, 640)
  expect not pad.overlaps(tab.bounding_box(css(".prompt")))
  tear_the_costume(tab)
  expect not tab.overflows_horizontally(css("html"))
  tab.click("Choose a show")
  expect not tab.overflows_horizontally(css("html"))
}

type Grip = key(Text) | button(label: Text, finger: Int)

fn Grip.press(self, tab: BrowserTab) {
  match self {
    :key(name) => tab.key_down(name)
    :button(label, finger) => tab.finger_down(label, 20.0, 20.0, finger: finger)
  }
}

fn Grip.release(self, tab: BrowserTab) {
  match self {
    :key(name) => tab.key_up(name)
    :button(_, finger) => tab.finger_up(finger: finger)
  }
}

test "a tug ends with the key or button that made it, whatever else is down" {
  set_time_limit(120s)
  (first, second, outcome) = each(
    (Grip.key("down"), Grip.key("right"), "right wheel"),
    (Grip.button("Back", 1), Grip.button("Right", 2), "right wheel"),
    (Grip.key("down"), Grip.key("s"), "reverse"),
    (Grip.key("down"), Grip.button("Back", 1), "reverse"),
  )
  tab = start("Dress Rehearsal")
  tab.key_down("space")
  first.press(tab)
  wait(750ms)
  second.press(tab)
  wait(50ms)
  expect prompt_box(tab).contains("Now let go!")
  first.release(tab)
  wait(100ms)
  expect not prompt_box(tab).contains("Now let go!")

  wait(700ms)
  second.release(tab)
  wait(2500ms)
  expect gauge(tab).contains("The {outcome}:")
}

test "on a phone held either way, one finger says Go while another trots" {
  set_time_limit(120s)
  (width, height) = each((390, 800), (800, 390))
  tab = start("Dress Rehearsal", frame_rate: 4)
  tab.resize(width, height)
  buttons = tab.bounding_boxes(css(".pad button"))
  expect buttons.size == 6
  for button in buttons {
    expect is_in_window(button, width, height) and button.width >= 44.0 and button.height >= 44.0
  }

  wait_between(0, 89)
  tab.finger_down("Go", 20.0, 20.0)
  tab.finger_down("Forward", 20.0, 20.0, finger: 2)
  expect lit_buttons(tab) == ["↑", "Go"]
  wait_between(89, 90)
  expect gauge(tab) == "The trot: in step"
  wait_between(90, 209)
  tab.finger_up(finger: 2)
  wait_between(209, 359)
  expect gauge(tab).starts_with("Opening step")
  wait_between(359, 360)
  expect gauge(tab).starts_with("The cancan")

  tab.finger_up()
  tear_the_costume(tab)
  notes = notes_in(tab)
  expect notes[0] == "0:00 trot danced, 100% in step" and notes[1].starts_with("0:03 cancan")
}
