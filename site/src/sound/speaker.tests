// Switching the sound. test/band.py checks that the band obeys.
import test_tabs { BrowserTab, css, wait }
import ../helpers { retake_note, start, tear_the_costume, time_left }

with test_tabs

test "a show and its replay run with the sound on" {
  set_time_limit(120s)
  tab = start("Matinée", frame_rate: 4, has_sound: true)
  tab.key_down("up")
  wait(4s)
  tab.key_up("up")
  tear_the_costume(tab)
  wait(4500ms)
  expect tab.is_visible("A splendid trot")
}

test "M turns the sound off, and that's remembered" {
  set_time_limit(120s)
  tab = start("Matinée", frame_rate: 4, has_sound: true)
  tab.press("m")
  tab.reload()
  tab.click("Play the Matinée")
  tab.click("Turn the sound on")
  expect tab.is_visible("Turn the sound off")
}

test "M switches the sound once in a pause, and the game stays paused" {
  set_time_limit(120s)
  tab = start("Matinée", frame_rate: 4, has_sound: true)
  tab.press("p")
  tab.key_down("m")
  tab.key_repeat("m")
  tab.key_up("m")
  wait(2s)
  expect tab.stored(:local, "muted") == "true" and tab.is_visible("Intermission")
  tab.press("m")
  tab.click("On with the show")
  expect tab.is_visible("Turn the sound off") and time_left(tab) == "1:30"
}

test "M switches the sound once and changes nothing else, on every screen and from any button" {
  set_time_limit(120s)
  tab = start("Matinée", frame_rate: 4)
  switch_from_each(tab, ".stage header button")
  tab.press("p")
  switch_from_each(tab, "dialog button")
  tab.press("escape")
  tear_the_costume(tab)
  switch_from_each(tab, ".seats aside button")
  retake_note(tab, 1)
  switch_from_each(tab, ".stage header button")
  tab.press("p")
  switch_from_each(tab, "dialog button")
  tab.click("Choose a show")
  switch_from_each(tab, ".ticket")
}

// Holds M until it repeats, with the focus on each of these buttons in turn.
fn switch_from_each(tab: BrowserTab, buttons: Str) {
  expect tab.count(css(buttons)) >= 2
  for number in 1..=tab.count(css(buttons)) {
    tab.focus(css("{buttons}:nth-child({number})"))
    (setting, words) = (tab.stored(:local, "muted"), tab.texts(css("main")))
    tab.key_down("m")
    tab.key_repeat("m")
    tab.key_up("m")
    expect tab.stored(:local, "muted") != setting and tab.texts(css("main")) == words
  }
}
