// The pause, and what the keys do in it and after it.
import random
import test_tabs { BrowserTab, css, role, wait }
import ../helpers {
  gauge, notes_in, place_of, retake_note, stage_matches, start, stitches, tally, tear_the_costume,
  time_left, wait_between, wait_for_the_replay,
}
import ../rules/helpers as rule_helpers { Key, holding, played_out }
import ../rules/performance { Performance }

with test_tabs

test "a pause stops the clock, and only leaving the window lets go of the keys" {
  tab = start("Dress Rehearsal")
  wait(200ms)
  tab.key_down("left")
  way = each("button", "key", "away")
  match way {
    "button" => tab.click("Pause")
    "key" => tab.press("escape")
    else => {
      tab.hide()
      tab.show()
    }
  }

  wait(30s)
  tab.click("On with the show")
  wait(1500ms)
  expect tally(tab) == ["0 of 4", "10", "1:19"]
  expect (place_of(tab, ".partner").x == 0.0) == (way == "away")
}

test "holding Escape a little too long doesn't undo the pause" {
  set_time_limit(120s)
  tab = start("Gala Night", frame_rate: 4)
  tab.key_down("escape")
  tab.key_repeat("escape")
  tab.key_up("escape")
  expect tab.is_visible("Intermission")
}

test "after the Pause button has been used, Space still kicks and doesn't press it" {
  tab = start("Gala Night")
  wait(200ms)
  tab.click("Pause")
  tab.click("On with the show")
  tab.key_down("space")
  wait(2s)
  expect gauge(tab) == "The cancan: in step"
  tab.key_up("space")
  wait(200ms)
  expect gauge(tab) == "The cancan: out of step" and tab.count(role(:dialog)) == 0
}

test "a show can be started over, and one that's abandoned gets no review" {
  tab = start("Matinée", frame_rate: 4)
  wait(3s)
  tab.press("p")
  tab.click("Start over")
  wait(2600ms)
  expect tally(tab) == ["0 of 5", "10", "1:29"]
  tab.press("p")
  tab.click("Choose a show")
  expect tab.is_visible("Play the Matinée") and tab.stored(:local, "scrapbook") is none
}

test "P doesn't end a pause, and neither P nor Escape pauses the foyer or a replay" {
  set_time_limit(120s)
  tab = start("Matinée", frame_rate: 4)
  tab.press("p")
  tab.press("p")
  wait(2s)
  expect tab.is_visible("Intermission") and time_left(tab) == "1:30"

  tab.click("Choose a show")
  for key in ["p", "escape"] {
    tab.press(key)
    expect tab.count(role(:dialog)) == 0 and tab.is_visible("Play the Matinée")
  }

  tab.click("Play the Matinée")
  wait(1s)
  wait_between(0, 60)
  expect stage_matches(tab, played_out(Performance(:matinee, 0), []).frames[60])

  tear_the_costume(tab)
  for key in ["p", "escape"] {
    tab.type("Place in the replay", "0")
    tab.press(key)
    wait(1500ms)
    expect tab.count(role(:dialog)) == 0 and tab.has_text(css(".clock"), "0:01 /")
  }
}

// Dances the gala's cancan, and holds ↑ from tick 266. It has played tick 296.
fn gallop_partway() -> BrowserTab {
  tab = start("Gala Night", frame_rate: 4)
  wait_between(0, 74)
  tab.key_down("space")
  wait_between(74, 194)
  tab.key_up("space")
  wait_between(194, 265)
  tab.key_down("up")
  wait_between(265, 296)
  tab
}

test "a gallop is danced through a pause, if ↑ is down as the pause ends" {
  set_time_limit(120s)
  tab = gallop_partway()
  way = each("kept down", "pressed again", "by mouse")
  if way == "by mouse" { tab.click("Pause") } else { tab.press("p") }
  wait(3s)
  if way == "pressed again" {
    tab.key_up("up")
    tab.key_down("up")
  }

  if way == "by mouse" { tab.click("On with the show") } else { tab.press("escape") }
  wait_between(296, 389)
  expect stitches(tab) == "10"
  tab.key_up("up")
  tear_the_costume(tab)
  expect notes_in(tab)[1] == "0:03 gallop danced, 100% in step"
}

test "a gallop is fumbled if ↑ is let go in a pause, or in another window" {
  set_time_limit(120s)
  tab = gallop_partway()
  is_away = each(false, true)
  if is_away { tab.hide() } else { tab.press("p") }

  // The page never hears of a key that's let go in another window.
  if is_away { tab.show() } else { tab.key_up("up") }
  tab.press("escape")
  var tick = 296
  for (later, left) in [(375, "10"), (376, "9"), (387, "9"), (388, "8")] {
    wait_between(tick, later)
    tick = later
    expect stitches(tab) == left
  }

  if is_away { tab.key_up("up") }
  tear_the_costume(tab)
  expect notes_in(tab)[1] == "0:03 gallop fumbled, 33% in step, too far behind: hold ↑ early"
}

test "pauses change nothing for a player who holds ← all through a show or a retake" {
  set_time_limit(120s)
  tab = start("Matinée", frame_rate: 4)
  if each(false, true) {
    tear_the_costume(tab)
    retake_note(tab, 1)
    wait(2s)
  }

  tab.key_down("left")
  var tick = 0
  for (later, has_given_in, left) in [
    (30, false, "10"), (36, false, "10"), (37, true, "10"), (103, false, "10"), (104, false, "9"),
    (150, false, "6"), (211, false, "1"), (212, false, "0"),
  ] {
    wait_between(tick, later)
    tick = later
    expect tab.has_text(css(".news"), "Gerald:") == has_given_in and stitches(tab) == left
    if tick is 30 | 150 {
      tab.press("p")
      wait(1s)
      tab.press("escape")
    }
  }

  wait_for_the_replay(tab)
  expect tab.has_text(css(".story"), "counted 1 change of mind")
  expect tab.attribute("Place in the replay", "max") == "421"
}

test "a key that's down from before a fresh show doesn't count, with or without a pause" {
  tab = start("Matinée", frame_rate: 4)
  tab.key_down("left")
  tab.press("p")
  tab.click("Start over")
  wait(1s)
  wait_between(0, 30)
  if each(false, true) {
    tab.press("p")
    tab.press("escape")
  }

  wait_between(30, 60)
  expect stage_matches(tab, played_out(Performance(:matinee, 0), []).frames[60])
}

const switched_keys: List<Key> = [:up, :down, :s, :left, :d, :space]

// Up to two keys go down, or come up if they're down already.
fn switch_keys(tab: BrowserTab, edit down: List<Key>, edit rng: random.Rng) {
  for _ in 0..rng.below(3) {
    key = switched_keys[rng.below(switched_keys.size)]
    if down.has(key) {
      tab.key_up(key.name)
      down.retain(other => other != key)
    } else {
      tab.key_down(key.name)
      down.push(key)
    }
  }
}

type WayToPause = by_p | by_escape | by_mouse | by_leaving

fn WayToPause.begin(self, tab: BrowserTab, edit down: List<Key>) {
  match self {
    :by_p => tab.press("p")
    :by_escape => tab.press("escape")
    :by_mouse => tab.click("Pause")
    :by_leaving => {
      tab.hide()
      tab.show()
      for key in take replace(edit down, []) { tab.key_up(key.name) }
    }
  }
}

test "the legs obey just the keys that are down, whatever pauses there are" {
  set_time_limit(120s)
  var rng = random.new(each(0..4))
  tab = start("Gala Night", frame_rate: 4)
  if each(false, true) {
    tear_the_costume(tab)
    retake_note(tab, 1)
    wait(2s)
  }

  // The model knows nothing of pauses. These ticks are over before he has had a random idea.
  var model = Performance(:gala, 0), down = List<Key>()
  for _ in 0..12 {
    switch_keys(tab, edit down, edit rng)
    play(tab, 10, down, edit model)
    WayToPause.all[rng.below(WayToPause.all.size)].begin(tab, edit down)
    switch_keys(tab, edit down, edit rng)

    // Space presses the button that has the focus, so it may have ended the pause already.
    if tab.count(role(:dialog)) == 1 {
      wait(1s)
      if rng.chance(0.5) { tab.click("On with the show") } else { tab.press("escape") }
    }

    play(tab, 20, down, edit model)
  }
}

fn play(tab: BrowserTab, ticks: Int, down: [Key], edit model: Performance) {
  wait_between(0, ticks)
  for _ in 0..ticks { model.advance(holding(down)) }
  expect stage_matches(tab, model.now())
  expect tab.attribute("Kick", "aria-pressed") == "{down.has(:space)}"
}
