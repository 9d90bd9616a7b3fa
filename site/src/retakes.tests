// Retakes, as they're played on the page. That their stars aren't saved is in scrapbook.tests.
import test_tabs { BrowserTab, becomes_true, css, role, wait }
import ./helpers {
  in_note, is_curtain_falling, notes_in, pictures_at, place_of, retake_note, retake_sign,
  says_retake, stage_matches, start, stitches, tally, tear_the_costume, wait_between,
  wait_for_the_replay,
}
import ./rules/helpers as rule_helpers { Hold, played_out }
import ./rules/performance { Performance }

with test_tabs

test "a retake stands still for its count-in, and then an idle player gets the same show" {
  set_time_limit(120s)
  frames = played_out(Performance(:rehearsal, 0), []).frames
  tab = start("Dress Rehearsal", frame_rate: 4)
  expect retake_sign(tab) == []
  wait_for_the_replay(tab)
  (notes, story) = (notes_in(tab), tab.texts(css(".story")))
  last_tick = tab.attribute("Place in the replay", "max")
  expect not says_retake(tab)

  retake_note(tab, 2)
  always(
    () => stage_matches(tab, frames[270])
      and tally(tab) == ["1 of 4", "10", "1:16"]
      and tab.is_visible(role(:alert))
      and tab.count(css(".curtain")) == 0,
    () => {
      expect retake_sign(tab) == ["Retake in 2"]
      wait(1990ms)
      expect retake_sign(tab) == ["Retake in 1"]
    },
  )

  wait(27ms)
  expect retake_sign(tab) == ["Retake"] and stage_matches(tab, frames[271])
  wait(17ms)
  expect stage_matches(tab, frames[272]) and stitches(tab) == "9"

  wait_for_the_replay(tab)
  expect notes_in(tab) == notes and tab.texts(css(".story")) == story and says_retake(tab)
  expect tab.attribute("Place in the replay", "max") == last_tick
}

test "however slow the machine, the warning is seen for the whole count-in before a stitch goes" {
  tab = start("Dress Rehearsal", frame_rate: 4)
  wait(6s)
  tear_the_costume(tab)
  tab.set_frame_rate(1)
  retake_note(tab, 2)
  var sightings = 0
  while stitches(tab) == "10" {
    expect tab.is_visible(role(:alert))
    sightings += 1
    wait(1s)
  }

  expect sightings >= 8
}

test "a pause during the count-in starts it again, but a later one brings no count" {
  set_time_limit(120s)
  tab = start("Matinée")
  tear_the_costume(tab)
  retake_note(tab, 1)
  wait(1500ms)
  if each(true, false) {
    tab.press("p")
  } else {
    tab.hide()
    tab.show()
  }

  wait(5s)
  tab.click("On with the show")
  expect retake_sign(tab) == ["Retake in 2"]
  wait(1990ms)
  expect retake_sign(tab) == ["Retake in 1"] and stage_matches(tab, Performance(:matinee, 0).now())

  wait(500ms)
  tab.press("p")
  tab.click("On with the show")
  expect retake_sign(tab) == ["Retake"] and not stage_matches(tab, Performance(:matinee, 0).now())
}

test "a key that's down at the end of the count-in counts from the next tick, whenever it went down" {
  set_time_limit(120s)
  frames = played_out(Performance(:matinee, 0), [Hold { key: :left }]).frames
  tab = start("Matinée", frame_rate: 4)
  tear_the_costume(tab)

  moment = each("at the notes", "in the count", "before R", "before a pause", "in a pause")
  if moment == "at the notes" { tab.key_down("left") }
  retake_note(tab, 1)
  if moment.starts_with("before") { tab.key_down("left") }
  if moment == "before R" { tab.press("r") }
  if moment.ends_with("pause") {
    tab.press("p")
    if moment == "in a pause" { tab.key_down("left") }
    tab.click("On with the show")
  }

  wait(1900ms)
  if moment == "in the count" { tab.key_down("left") }
  wait(100ms)
  expect stage_matches(tab, frames[0])
  wait(500ms)
  expect stage_matches(tab, frames[30])
}

test "a key that has been let go during a count-in doesn't count" {
  tab = start("Matinée", frame_rate: 4)
  tear_the_costume(tab)
  retake_note(tab, 1)
  moment = each("in the count", "in a pause", "in another window")
  tab.key_down("left")
  if moment == "in another window" {
    tab.hide()
    tab.show()
  } else if moment != "in the count" {
    tab.press("p")
  }

  if moment is "in the count" | "in a pause" { tab.key_up("left") }
  if moment != "in the count" { tab.click("On with the show") }
  wait(3s)
  expect place_of(tab, ".partner").x == 0.0 and retake_sign(tab) == ["Retake"]
}

test "the keys that made a tug are still spent if the step that it led to is retaken" {
  tab = start("Matinée", frame_rate: 4)
  tab.key_down("down")
  tab.key_down("right")
  wait_for_the_replay(tab)
  (notes, last_tick) = (notes_in(tab), tab.attribute("Place in the replay", "max"))
  retake_note(tab, 2)
  wait_for_the_replay(tab)
  expect notes_in(tab) == notes and tab.attribute("Place in the replay", "max") == last_tick
}

// Kicks through the gala's cancan, and then holds ↑ a third of a second late.
fn fumble_the_gallop() -> BrowserTab {
  tab = start("Gala Night", frame_rate: 4)
  tab.key_down("space")
  wait_between(0, 194)
  tab.key_up("space")
  wait_between(194, 289)
  tab.key_down("up")
  wait_between(289, 389)
  tab.key_up("up")
  tear_the_costume(tab)
  expect notes_in(tab)[1] == "0:03 gallop fumbled, 60% in step, too far behind: hold ↑ early"
  tab
}

test "a finished retake has the old part and then the new, and can be retaken in turn" {
  set_time_limit(120s)
  tab = fumble_the_gallop()
  (past, future) = (pictures_at(tab, [0, 100, 194, 195]), pictures_at(tab, [300]))

  retake_note(tab, 2)
  wait(2s)
  wait_between(195, 269)
  tab.key_down("up")
  wait_between(269, 389)
  tab.key_up("up")
  tear_the_costume(tab)
  expect tab.value("Place in the replay") == "195" and tab.is_visible("Pause the replay")
  expect notes_in(tab)[..2]
    == ["0:00 cancan danced, 100% in step", "0:03 gallop danced, 100% in step"]
  expect pictures_at(tab, [0, 100, 194, 195]) == past and pictures_at(tab, [300]) != future

  retake_note(tab, 3)
  tear_the_costume(tab)
  expect tab.value("Place in the replay") == "390" and says_retake(tab)
  expect notes_in(tab)[1] == "0:03 gallop danced, 100% in step"
}

test "R starts the same retake again, and going back finds the old performance unchanged" {
  set_time_limit(120s)
  tab = fumble_the_gallop()
  pictures = pictures_at(tab, [0, 195, 300, 450])
  tab.click("Pause the replay")
  screen = tab.screen()

  first = played_out(Performance(:gala, 0), [Hold { key: :space, to: 194 }]).frames[195]
  retake_note(tab, 2)
  for way in ["R", "R while paused", "button"] {
    wait(7s)
    expect not stage_matches(tab, first)
    if way != "R" { tab.press("p") }
    if way == "button" { tab.click("Take it again") } else { tab.press("r") }
    expect retake_sign(tab) == ["Retake in 2"] and tab.count(role(:dialog)) == 0
    always(() => stage_matches(tab, first), () => wait(2s))
  }

  tab.press("p")
  tab.click("Back to the notes")
  expect tab.screen() == screen and tab.is_focused(in_note(2, ".note"))
  expect pictures_at(tab, [0, 195, 300, 450]) == pictures
}

test "a retake can be given up, or begun again, even as its curtain falls" {
  tab = start("Matinée", frame_rate: 4)
  tear_the_costume(tab)
  tab.click("Pause the replay")
  screen = tab.screen()

  // Pulling the other way gives other notes.
  retake_note(tab, 1)
  tab.key_down("down")
  expect becomes_true(30s, () => is_curtain_falling(tab))
  tab.key_up("down")
  if each(true, false) {
    tab.press("r")
    always(() => tab.count(css(".curtain")) == 0, () => wait(1500ms))
    expect retake_sign(tab) == ["Retake in 1"]
  }

  tab.press("p")
  tab.click("Back to the notes")
  wait(3s)
  expect tab.screen() == screen
}

test "a retake of a retake goes back to the retake that it came from" {
  tab = start("Matinée", frame_rate: 4)
  tear_the_costume(tab)
  retake_note(tab, 1)
  tab.key_down("right")
  wait_for_the_replay(tab)
  tab.key_up("right")
  notes = notes_in(tab)
  expect notes[0] == "0:00 trot talked out of, to a right wheel"

  retake_note(tab, 2)
  tab.press("p")
  tab.click("Back to the notes")
  expect notes_in(tab) == notes and says_retake(tab)
}

test "R does nothing in an ordinary show or off the stage, and a held R restarts only once" {
  tab = start("Matinée", frame_rate: 4)
  for is_paused in [false, true] {
    wait(1s)
    if is_paused { tab.press("p") }
    screen = tab.screen()
    tab.press("r")
    expect tab.screen() == screen
  }

  expect not tab.is_visible("Take it again") and not tab.is_visible("Back to the notes")
  tab.click("On with the show")
  tear_the_costume(tab)
  retake_note(tab, 1)
  tab.key_down("r")
  wait(1500ms)
  tab.key_repeat("r")
  tab.key_up("r")
  expect retake_sign(tab) == ["Retake in 1"]

  tear_the_costume(tab)
  tab.press("r")
  expect says_retake(tab)
  tab.click("Choose a show")
  tab.press("r")
  expect tab.is_visible("Play the Matinée")
}

test "a step that the clock cut short at its first tick still gets its count-in" {
  set_time_limit(120s)

  // With no tugs, the matinée's 25th step begins on its last tick.
  tab = start("Matinée", frame_rate: 4)
  for _ in 0..180 {
    is_behind = place_of(tab, ".partner").y < -115.0
    if is_behind { tab.key_down("up") }
    wait(500ms)
    if is_behind { tab.key_up("up") }
  }

  wait_for_the_replay(tab)
  notes = notes_in(tab)
  expect notes[24].starts_with("1:30") and notes[24].ends_with("cut short by the clock")

  retake_note(tab, 25)
  always(() => tab.count(css(".curtain")) == 0, () => wait(1990ms))
  wait(100ms)
  expect is_curtain_falling(tab)
  wait_for_the_replay(tab)
  expect notes_in(tab) == notes and tab.value("Place in the replay") == "5400"
}
