// Taps that are made while other fingers are down.
import test_tabs { BrowserTab, css, open_blank_tab, role, wait }
import ../helpers { gauge, wait_between }

with test_tabs

// It has played tick 149, so the trot is about to begin.
fn rehearse_on_a_phone(width: Int, height: Int) -> BrowserTab {
  tab = open_blank_tab()
  tab.add_touch_screen()
  tab.resize(width, height)
  tab.visit("/")
  tab.set_frame_rate(4)
  tab.tap("Play the Dress Rehearsal")
  wait(1s)
  wait_between(0, 149)
  tab
}

fn tap_with(tab: BrowserTab, target: Str, finger: Int) {
  tab.finger_down(target, 15.0, 15.0, finger: finger)
  tab.finger_up(finger: finger)
}

fn lit_buttons(tab: BrowserTab) -> List<Text> { tab.texts(css(".pad [aria-pressed=true]")) }

test "with a thumb on ↑, another finger switches the sound, pauses and goes on" {
  set_time_limit(120s)
  (width, height) = each((390, 800), (800, 390))
  tab = rehearse_on_a_phone(width, height)
  tab.finger_down("Forward", 20.0, 20.0)
  wait(250ms)
  tap_with(tab, "Turn the sound off", 2)
  wait(250ms)
  expect tab.is_visible("Turn the sound on") and lit_buttons(tab) == ["↑"]

  tap_with(tab, "Pause", 2)
  wait(5s)
  expect tab.count(role(:dialog)) == 1 and tab.texts(css(".tally dd"))[2] == "1:18"

  tap_with(tab, "On with the show", 2)
  wait(500ms)
  expect tab.count(role(:dialog)) == 0 and tab.texts(css(".tally dd"))[2] == "1:17"
  expect lit_buttons(tab) == [] and gauge(tab) == "The trot: out of step"

  tab.finger_up()
  tab.finger_down("Forward", 20.0, 20.0)
  wait(750ms)
  expect lit_buttons(tab) == ["↑"] and gauge(tab) == "The trot: in step"
}
