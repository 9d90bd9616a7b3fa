// What a pause does to the keys.
import test_tabs { BrowserTab, css, wait }
import ../helpers {
  notes_in, retake_note, start, tear_the_costume, wait_between, wait_for_the_replay,
}

with test_tabs

fn stitches(tab: BrowserTab) -> Text { tab.texts(css(".tally dd"))[1] }

// Dances the gala's cancan, and holds ↑ from tick 266. It has played tick 296.
fn gallop_partway() -> BrowserTab {
  tab = start("Gala Night", frame_rate: 4)
  wait_between(0, 74)
  tab.key_down("space")
  wait_between(74, 194)
  tab.key_up("space")
  wait_between(194, 265)
  tab.key_down("up")
  wait_between(265, 296)
  tab
}

test "a gallop is danced through a pause, if ↑ is down as the pause ends" {
  set_time_limit(120s)
  tab = gallop_partway()
  way = each("kept down", "pressed again", "by mouse")
  if way == "by mouse" { tab.click("Pause") } else { tab.press("p") }
  wait(3s)
  if way == "pressed again" {
    tab.key_up("up")
    tab.key_down("up")
  }

  if way == "by mouse" { tab.click("On with the show") } else { tab.press("escape") }
  wait_between(296, 389)
  expect stitches(tab) == "10"
  tab.key_up("up")
  tear_the_costume(tab)
  expect notes_in(tab)[1] == "0:03 gallop danced, 100% in step"
}

test "a gallop is fumbled if ↑ is let go in a pause, or in another window" {
  set_time_limit(120s)
  tab = gallop_partway()
  is_away = each(false, true)
  if is_away { tab.hide() } else { tab.press("p") }

  // The page never hears of a key that's let go in another window.
  if is_away { tab.show() } else { tab.key_up("up") }
  tab.press("escape")
  var tick = 296
  for (later, left) in [(375, "10"), (376, "9"), (387, "9"), (388, "8")] {
    wait_between(tick, later)
    tick = later
    expect stitches(tab) == left
  }

  if is_away { tab.key_up("up") }
  tear_the_costume(tab)
  expect notes_in(tab)[1] == "0:03 gallop fumbled, 33% in step, too far behind: hold ↑ early"
}

test "pauses change nothing for a player who holds ← all through a show or a retake" {
  set_time_limit(120s)
  tab = start("Matinée", frame_rate: 4)
  if each(false, true) {
    tear_the_costume(tab)
    retake_note(tab, 1)
    wait(2s)
  }

  tab.key_down("left")
  var tick = 0
  for (later, has_given_in, left) in [
    (30, false, "10"), (36, false, "10"), (37, true, "10"), (103, false, "10"), (104, false, "9"),
    (150, false, "6"), (211, false, "1"), (212, false, "0"),
  ] {
    wait_between(tick, later)
    tick = later
    expect tab.has_text(css(".news"), "Gerald:") == has_given_in and stitches(tab) == left
    if tick is 30 | 150 {
      tab.press("p")
      wait(1s)
      tab.press("escape")
    }
  }

  wait_for_the_replay(tab)
  expect tab.has_text(css(".story"), "counted 1 change of mind")
  expect tab.attribute("Place in the replay", "max") == "421"
}
