// Taps that are made while other fingers are down.
import test_tabs { BrowserTab, css, open_blank_tab, role, wait }
import ../helpers {
  gauge, lit_buttons, retake_note, start, tear_the_costume, time_left, wait_between,
}

with test_tabs

// It has played tick 149, so the trot is about to begin.
fn rehearse_on_a_phone(width: Int, height: Int) -> BrowserTab {
  tab = open_blank_tab()
  tab.add_touch_screen()
  tab.resize(width, height)
  tab.visit("/")
  tab.set_frame_rate(4)
  tab.tap("Play the Dress Rehearsal")
  wait(1s)
  wait_between(0, 149)
  tab
}

fn tap_with(tab: BrowserTab, target: Str, finger: Int) {
  tab.finger_down(target, 15.0, 15.0, finger: finger)
  tab.finger_up(finger: finger)
}

test "with a thumb on ↑, another finger switches the sound, pauses and goes on" {
  set_time_limit(120s)
  (width, height) = each((390, 800), (800, 390))
  tab = rehearse_on_a_phone(width, height)
  tab.finger_down("Forward", 20.0, 20.0)
  wait(250ms)
  tap_with(tab, "Turn the sound off", 2)
  wait(250ms)
  expect tab.is_visible("Turn the sound on") and lit_buttons(tab) == ["↑"]

  tap_with(tab, "Pause", 2)
  wait(5s)
  expect tab.count(role(:dialog)) == 1 and time_left(tab) == "1:18"

  tap_with(tab, "On with the show", 2)
  wait(500ms)
  expect tab.count(role(:dialog)) == 0 and time_left(tab) == "1:17"
  expect lit_buttons(tab) == [] and gauge(tab) == "The trot: out of step"

  tab.finger_up()
  tab.finger_down("Forward", 20.0, 20.0)
  wait(750ms)
  expect lit_buttons(tab) == ["↑"] and gauge(tab) == "The trot: in step"
}

// What the other fingers do while a button is tapped.
type Company = alone | resting | sliding | lifting_first | coming_and_going

fn Company.tap(self, tab: BrowserTab, button: Str) {
  elsewhere = css(if tab.count(role(:dialog)) == 1 { "dialog h2" } else { ".tally, h1" })
  if self is :resting | :sliding | :lifting_first {
    tab.finger_down(elsewhere, 5.0, 5.0, finger: 2)
  }

  if self == :sliding { tab.finger_move(elsewhere, 45.0, 5.0, finger: 2) }

  tab.finger_down(button, 15.0, 15.0)
  if self == :coming_and_going { tab.finger_down(elsewhere, 5.0, 5.0, finger: 2) }
  if self is :lifting_first | :coming_and_going { tab.finger_up(finger: 2) }
  tab.finger_up()
  if self is :resting | :sliding { tab.finger_up(finger: 2) }
}

test "each button of the stage and the pause screen takes one tap, whatever other fingers do" {
  set_time_limit(120s)
  company = each(Company.all)

  // A retake's pause screen has the most buttons.
  tab = start("Matinée", frame_rate: 4)
  tear_the_costume(tab)
  retake_note(tab, 1)
  wait(2s)
  tab.resize(390, 800)
  for (button, outcome) in [
    ("Turn the sound on", "Turn the sound off"),
    ("Turn the sound off", "Turn the sound on"),
    ("Pause", "Intermission"),
    ("On with the show", "Retake"),
    ("Pause", "Intermission"),
    ("Take it again", "Retake in 2"),
    ("Pause", "Intermission"),
    ("Back to the notes", "What the audience saw"),
    ("Turn the sound on", "Turn the sound off"),
  ] {
    company.tap(tab, button)
    expect tab.is_visible(outcome) and tab.is_visible("Intermission") == (button == "Pause")
  }

  // A button that's added to these screens needs a tap here too.
  retake_note(tab, 1)
  company.tap(tab, "Pause")
  expect tab.count(css(".stage button")) - tab.count(css(".pad button")) == 7
  company.tap(tab, "Start over")
  expect tab.count(css(".stage .retake, dialog")) == 0
  company.tap(tab, "Pause")
  company.tap(tab, "Choose a show")
  expect tab.is_visible("Play the Matinée")
}

test "a touch that isn't a tap presses nothing" {
  set_time_limit(120s)
  tab = rehearse_on_a_phone(800, 390)
  if each(false, true) { tab.finger_down("Kick", 20.0, 20.0, finger: 2) }
  for (button, dialogs) in [("Pause", 0), ("Start over", 1)] {
    tab.finger_down(button, 15.0, 15.0)
    tab.finger_move(button, 15.0, 90.0)
    tab.finger_up()

    tab.finger_down(button, 15.0, 15.0)
    tab.finger_move(button, 15.0, 90.0)
    tab.finger_move(button, 15.0, 15.0)
    tab.finger_up()

    tab.finger_down(css(if dialogs == 1 { "dialog h2" } else { ".tally" }), 5.0, 5.0)
    tab.finger_move(button, 15.0, 15.0)
    tab.finger_up()
    expect tab.count(role(:dialog)) == dialogs
    tab.press("p")
  }

  tab.finger_down("Start over", 15.0, 15.0)
  tab.cancel_touch()
  expect tab.count(role(:dialog)) == 1
}

test "lifting the thumb that was on the pad doesn't end a pause" {
  set_time_limit(120s)
  (width, height) = each((390, 800), (800, 390))
  tab = rehearse_on_a_phone(width, height)
  tab.finger_down("Forward", 20.0, 20.0)
  tap_with(tab, "Pause", 2)
  if each(false, true) { tab.finger_move("On with the show", 15.0, 15.0) }
  tab.finger_up()
  expect tab.count(role(:dialog)) == 1
}
