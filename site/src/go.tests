// Go, as it's played on the page. Its button is tried in screens/pad.tests.
import test_tabs { BrowserTab, wait }
import ./helpers {
  gauge, lit_buttons, notes_in, pictures_at, place_of, prompt_box, retake_note, stage_matches,
  start, tally, tear_the_costume, wait_between,
}
import ./rules/helpers as rule_helpers { Hold, played_out }
import ./rules/performance { Performance }
import ./rules/vector { Vector }

with test_tabs

const opening_step = "Opening step: watch his feet"

test "G hurries one step, whether it's tapped or kept down" {
  set_time_limit(120s)
  tab = start("Dress Rehearsal", frame_rate: 4)
  is_kept_down = each(false, true)
  wait_between(0, 89)
  tab.key_down("g")
  if not is_kept_down { tab.key_up("g") }
  tab.key_down("up")
  expect gauge(tab) == opening_step
  wait_between(89, 90)
  expect gauge(tab) == "The trot: in step"
  wait_between(90, 209)
  expect gauge(tab) == "The trot: in step"
  tab.key_up("up")
  wait_between(209, 210)
  expect gauge(tab) == opening_step

  wait_between(210, 300)
  if is_kept_down { tab.key_repeat("g") }
  wait_between(300, 359)
  expect gauge(tab) == opening_step
  wait_between(359, 360)
  expect gauge(tab) == "The cancan: out of step"

  tear_the_costume(tab)
  notes = notes_in(tab)
  expect notes[0] == "0:00 trot danced, 100% in step" and notes[1].starts_with("0:03 cancan")
}

test "an early tap waits for the step's first second, even on a screen that's quicker than the game" {
  tab = start("Matinée", frame_rate: each(4, 144))
  wait_between(0, 10)
  tab.press("g")
  wait_between(10, 59)
  expect gauge(tab) == opening_step
  wait_between(59, 60)
  expect gauge(tab).starts_with("The trot")
}

test "a tap while he's trotting isn't kept for the cancan, though one frame spans both" {
  tab = start("Dress Rehearsal", frame_rate: 4)
  tap = each(200, 265)
  wait_between(0, tap - 1)
  tab.press("g")
  wait_between(tap - 1, 419)
  expect gauge(tab) == opening_step
  wait_between(419, 420)
  expect gauge(tab) == "The cancan: out of step"
  wait(2s)
  tear_the_costume(tab)
  expect notes_in(tab)[1] == "0:04 cancan fumbled, 0% in step, no kick: hold kick (space)"
}

// Dances the rehearsal's first three routines, and saves a second of each with Go. It begins at the
// first tick of one of them.
fn dance_briskly(tab: BrowserTab, from: Int) {
  for (first, key) in [(0, "up"), (210, "space"), (420, "left")] {
    if first < from { continue }
    wait_between(first, first + 89)
    tab.press("g")
    tab.key_down(key)
    wait_between(first + 89, first + 209)
    tab.key_up(key)
    wait_between(first + 209, first + 210)
  }

  expect gauge(tab) == opening_step and tally(tab)[1..] == ["10", "1:10"]
}

test "the time that Go saves stays on the clock, in the notes and in a retake" {
  set_time_limit(120s)
  tab = start("Dress Rehearsal", frame_rate: 4)
  dance_briskly(tab, 0)
  tear_the_costume(tab)
  (notes, ticks) = (notes_in(tab), [89, 90, 209, 210, 299, 300, 420, 510, 630, 700])
  pictures = pictures_at(tab, ticks)
  expect notes[..3] == [
    "0:00 trot danced, 100% in step",
    "0:03 cancan danced, 100% in step",
    "0:07 left sidestep danced, 100% in step",
  ]

  // In the replay, he has stood still up to tick 89, and moves off at tick 90.
  entrance = pictures_at(tab, [0])[0][0]
  expect pictures[0][0] == entrance and pictures[1][0] != entrance

  retake_note(tab, 2)
  first = played_out(Performance(:rehearsal, 0), [Hold { key: :up, from: 90, to: 209 }], taps: [90])
  always(() => stage_matches(tab, first.frames[210]), () => wait(2s))
  dance_briskly(tab, 210)
  tear_the_costume(tab)
  expect notes_in(tab) == notes and pictures_at(tab, ticks) == pictures

  retake_note(tab, 2)
  wait(2s)
  wait_between(210, 359)
  expect gauge(tab) == opening_step
  wait_between(359, 360)
  expect gauge(tab) == "The cancan: out of step"
  tear_the_costume(tab)
  expect pictures_at(tab, ticks[..4]) == pictures[..4]
}

test "a press in a pause does nothing, even if the key is still down afterward" {
  tab = start("Matinée", frame_rate: 4)
  wait_between(0, 70)
  tab.press("p")
  tab.key_down("g")
  tab.click("On with the show")
  tab.key_repeat("g")
  wait_between(70, 104)
  expect gauge(tab) == opening_step
}

test "a retake is hurried by a press in its count-in, and by none from before it or from a pause" {
  set_time_limit(120s)
  tab = start("Matinée", frame_rate: 4)
  tear_the_costume(tab)

  moment = each("in the count", "before a pause", "at the notes", "before R", "in a pause")
  if moment == "at the notes" { tab.key_down("g") }
  retake_note(tab, 1)
  if moment is "in the count" | "before a pause" | "before R" { tab.press("g") }
  if moment == "before R" { tab.press("r") }
  if moment.ends_with("pause") {
    tab.press("p")
    if moment == "in a pause" { tab.key_down("g") }
    tab.click("On with the show")
  }

  first = if moment is "in the count" | "before a pause" { 60 } else { 105 }
  wait(2s)
  wait_between(0, first - 1)
  expect gauge(tab) == opening_step
  wait_between(first - 1, first)
  expect gauge(tab).starts_with("The trot")
}

test "G doesn't move the legs, or keep a tug spent" {
  tab = start("Dress Rehearsal", frame_rate: 4)
  tab.key_down("g")
  wait(500ms)
  expect place_of(tab, ".partner") == Vector { y: -100.0 }

  tab.click("Pause")
  tab.click("Start over")
  wait(1s)
  tab.key_repeat("g")
  expect lit_buttons(tab) == ["Go"]
  tab.key_down("down")
  wait(750ms)
  tab.key_down("right")
  expect prompt_box(tab).contains("Now let go!")
  tab.key_up("down")
  wait(100ms)
  expect not prompt_box(tab).contains("Now let go!")
}
