// Retakes and Go, as they're played on the page.
import test_tabs { BrowserTab, becomes_true, css, role, wait }
import ./helpers {
  feet_in, gauge, hold_only, in_note, is_curtain_falling, lit_buttons, notes_in, place_of,
  prompt_box, retake_note, stage_matches, start, stitches, tally, tear_the_costume, wait_between,
  wait_for_the_replay,
}
import ./rules/helpers as rule_helpers { Hold, Key, played_out }
import ./rules/horse { Input }
import ./rules/routine { Routine, dance_ticks }
import ./rules/understudy
import ./rules/vector { Vector }
import ./telltales { looks_like }

with test_tabs

fn sign(tab: BrowserTab) -> List<Text> { tab.texts(css(".stage .retake")) }

fn says_retake(tab: BrowserTab) -> Bool { tab.has_text(css(".newspaper"), "This was a retake") }

test "a retake stands still for its count-in, and then an idle player gets the same show" {
  set_time_limit(120s)
  frames = played_out(Performance(:rehearsal, 0), []).frames
  tab = start("Dress Rehearsal", frame_rate: 4)
  expect sign(tab) == []
  wait_for_the_replay(tab)
  (notes, story) = (notes_in(tab), tab.texts(css(".story")))
  last_tick = tab.attribute("Place in the replay", "max")
  expect not says_retake(tab)

  retake_note(tab, 2)
  always(
    () => stage_matches(tab, frames[270])
      and tally(tab) == ["1 of 4", "10", "1:16"]
      and tab.is_visible(role(:alert))
      and tab.count(css(".curtain")) == 0,
    () => {
      expect sign(tab) == ["Retake in 2"]
      wait(1990ms)
      expect sign(tab) == ["Retake in 1"]
    },
  )

  wait(27ms)
  expect sign(tab) == ["Retake"] and stage_matches(tab, frames[271])
  wait(17ms)
  expect stage_matches(tab, frames[272]) and stitches(tab) == "9"

  wait_for_the_replay(tab)
  expect notes_in(tab) == notes and tab.texts(css(".story")) == story and says_retake(tab)
  expect tab.attribute("Place in the replay", "max") == last_tick
}

test "however slow the machine, the warning is seen for the whole count-in before a stitch goes" {
  tab = start("Dress Rehearsal", frame_rate: 4)
  wait(6s)
  tear_the_costume(tab)
  tab.set_frame_rate(1)
  retake_note(tab, 2)
  var sightings = 0
  while stitches(tab) == "10" {
    expect tab.is_visible(role(:alert))
    sightings += 1
    wait(1s)
  }

  expect sightings >= 8
}

test "a pause during the count-in starts it again, but a later one brings no count" {
  set_time_limit(120s)
  tab = start("Matinée")
  tear_the_costume(tab)
  retake_note(tab, 1)
  wait(1500ms)
  if each(true, false) {
    tab.press("p")
  } else {
    tab.hide()
    tab.show()
  }

  wait(5s)
  tab.click("On with the show")
  expect sign(tab) == ["Retake in 2"]
  wait(1990ms)
  expect sign(tab) == ["Retake in 1"] and stage_matches(tab, Performance(:matinee, 0).now())

  wait(500ms)
  tab.press("p")
  tab.click("On with the show")
  expect sign(tab) == ["Retake"] and not stage_matches(tab, Performance(:matinee, 0).now())
}

test "a key that's down at the end of the count-in counts from the next tick, whenever it went down" {
  set_time_limit(120s)
  frames = played_out(Performance(:matinee, 0), [Hold { key: :left }]).frames
  tab = start("Matinée", frame_rate: 4)
  tear_the_costume(tab)

  moment = each("at the notes", "in the count", "before R", "before a pause", "in a pause")
  if moment == "at the notes" { tab.key_down("left") }
  retake_note(tab, 1)
  if moment.starts_with("before") { tab.key_down("left") }
  if moment == "before R" { tab.press("r") }
  if moment.ends_with("pause") {
    tab.press("p")
    if moment == "in a pause" { tab.key_down("left") }
    tab.click("On with the show")
  }

  wait(1900ms)
  if moment == "in the count" { tab.key_down("left") }
  wait(100ms)
  expect stage_matches(tab, frames[0])
  wait(500ms)
  expect stage_matches(tab, frames[30])
}

test "a key that has been let go during a count-in doesn't count" {
  tab = start("Matinée", frame_rate: 4)
  tear_the_costume(tab)
  retake_note(tab, 1)
  moment = each("in the count", "in a pause", "in another window")
  tab.key_down("left")
  if moment == "in another window" {
    tab.hide()
    tab.show()
  } else if moment != "in the count" {
    tab.press("p")
  }

  if moment is "in the count" | "in a pause" { tab.key_up("left") }
  if moment != "in the count" { tab.click("On with the show") }
  wait(3s)
  expect place_of(tab, ".partner").x == 0.0 and sign(tab) == ["Retake"]
}

test "the keys that made a tug are still spent if the step that it led to is retaken" {
  tab = start("Matinée", frame_rate: 4)
  tab.key_down("down")
  tab.key_down("right")
  wait_for_the_replay(tab)
  (notes, last_tick) = (notes_in(tab), tab.attribute("Place in the replay", "max"))
  retake_note(tab, 2)
  wait_for_the_replay(tab)
  expect notes_in(tab) == notes and tab.attribute("Place in the replay", "max") == last_tick
}

// Space is held from tick 1 to 194, and ↑ from tick 290 to 389.
fn fumble_the_gallop() -> BrowserTab {
  tab = start("Gala Night", frame_rate: 4)
  tab.key_down("space")
  wait(3233ms)
  tab.key_up("space")
  wait(1583ms)
  tab.key_down("up")
  wait(1667ms)
  tab.key_up("up")
  tear_the_costume(tab)
  expect notes_in(tab)[1] == "0:03 gallop fumbled, 60% in step, too far behind: hold ↑ early"
  tab
}

fn pictures_at(tab: BrowserTab, ticks: [Int]) -> List<List<Vector>> {
  var pictures = List<List<Vector>>()
  for tick in ticks {
    tab.type("Place in the replay", "{tick}")
    pictures.push(
      [".front-half", ".back-half", ".partner", ".left-hoof"].map(part => place_of(tab, part))
    )
  }

  pictures
}

test "a finished retake has the old part and then the new, and can be retaken in turn" {
  set_time_limit(120s)
  tab = fumble_the_gallop()
  (past, future) = (pictures_at(tab, [0, 100, 194, 195]), pictures_at(tab, [300]))

  // ↑ is held from tick 270 to 389.
  retake_note(tab, 2)
  wait(3233ms)
  tab.key_down("up")
  wait(2s)
  tab.key_up("up")
  tear_the_costume(tab)
  expect tab.value("Place in the replay") == "195" and tab.is_visible("Pause the replay")
  expect notes_in(tab)[..2]
    == ["0:00 cancan danced, 100% in step", "0:03 gallop danced, 100% in step"]
  expect pictures_at(tab, [0, 100, 194, 195]) == past and pictures_at(tab, [300]) != future

  retake_note(tab, 3)
  tear_the_costume(tab)
  expect tab.value("Place in the replay") == "390" and says_retake(tab)
  expect notes_in(tab)[1] == "0:03 gallop danced, 100% in step"
}

test "R starts the same retake again, and going back finds the old performance unchanged" {
  set_time_limit(120s)
  tab = fumble_the_gallop()
  pictures = pictures_at(tab, [0, 195, 300, 450])
  tab.click("Pause the replay")
  screen = tab.screen()

  first = played_out(Performance(:gala, 0), [Hold { key: :space, to: 194 }]).frames[195]
  retake_note(tab, 2)
  for way in ["R", "R while paused", "button"] {
    wait(7s)
    expect not stage_matches(tab, first)
    if way != "R" { tab.press("p") }
    if way == "button" { tab.click("Take it again") } else { tab.press("r") }
    expect sign(tab) == ["Retake in 2"] and tab.count(role(:dialog)) == 0
    always(() => stage_matches(tab, first), () => wait(2s))
  }

  tab.press("p")
  tab.click("Back to the notes")
  expect tab.screen() == screen and tab.is_focused(in_note(2, ".note"))
  expect pictures_at(tab, [0, 195, 300, 450]) == pictures
}

test "a retake can be given up, or begun again, even as its curtain falls" {
  tab = start("Matinée", frame_rate: 4)
  tear_the_costume(tab)
  tab.click("Pause the replay")
  screen = tab.screen()

  // Pulling the other way gives other notes.
  retake_note(tab, 1)
  tab.key_down("down")
  expect becomes_true(30s, () => is_curtain_falling(tab))
  tab.key_up("down")
  if each(true, false) {
    tab.press("r")
    always(() => tab.count(css(".curtain")) == 0, () => wait(1500ms))
    expect sign(tab) == ["Retake in 1"]
  }

  tab.press("p")
  tab.click("Back to the notes")
  wait(3s)
  expect tab.screen() == screen
}

test "a retake of a retake goes back to the retake that it came from" {
  tab = start("Matinée", frame_rate: 4)
  tear_the_costume(tab)
  retake_note(tab, 1)
  tab.key_down("right")
  wait_for_the_replay(tab)
  tab.key_up("right")
  notes = notes_in(tab)
  expect notes[0] == "0:00 trot talked out of, to a right wheel"

  retake_note(tab, 2)
  tab.press("p")
  tab.click("Back to the notes")
  expect notes_in(tab) == notes and says_retake(tab)
}

test "R does nothing in an ordinary show or off the stage, and a held R restarts only once" {
  tab = start("Matinée", frame_rate: 4)
  for is_paused in [false, true] {
    wait(1s)
    if is_paused { tab.press("p") }
    screen = tab.screen()
    tab.press("r")
    expect tab.screen() == screen
  }

  expect not tab.is_visible("Take it again") and not tab.is_visible("Back to the notes")
  tab.click("On with the show")
  tear_the_costume(tab)
  retake_note(tab, 1)
  tab.key_down("r")
  wait(1500ms)
  tab.key_repeat("r")
  tab.key_up("r")
  expect sign(tab) == ["Retake in 1"]

  tear_the_costume(tab)
  tab.press("r")
  expect says_retake(tab)
  tab.click("Choose a show")
  tab.press("r")
  expect tab.is_visible("Play the Matinée")
}

// Plays a show from its first tick, with the keys that the understudy would hold. It can't know the
// page's seed, so it reads each new idea from his shoes, as a player does.
fn play_well(tab: BrowserTab, show: Show) {
  var mirror = copy Performance(show, 0).now(), held = List<Key>()
  while mirror.ending() is none {
    is_ending = mirror.mind.age + 6 >= mirror.mind.opening_ticks + dance_ticks
    (input, ticks) = if is_ending { (Input {}, 18) } else { (understudy.input_for(mirror), 6) }
    hold_only(tab, keys_in(input), edit held)
    wait_between(0, ticks)

    idea = if is_ending { step_shown(tab) } else { mirror.mind.routine }
    for _ in 0..ticks {
      if mirror.ending() is none { mirror = mirror.next(input, idea) }
    }
  }

  expect stage_matches(tab, mirror)
}

fn keys_in(input: Input) -> List<Key> {
  var keys = input.keys.map(
    code => Key.from_name(code["Arrow".size..].lower_ascii()) else panic("it isn't an arrow key")
  )
  if input.is_kicking { keys.push(:space) }
  keys
}

fn step_shown(tab: BrowserTab) -> Routine {
  feet = feet_in(tab, ".partner")
  Routine.all.first_where(routine => looks_like(feet, routine)) else panic("he shows no step")
}

fn five_star_retake() -> BrowserTab {
  tab = start("Matinée", frame_rate: 10)
  tear_the_costume(tab)
  retake_note(tab, 1)
  wait(2s)
  play_well(tab, :matinee)
  tab
}

test "a retake's five stars are shown, and not saved however it's left" {
  set_time_limit(120s)
  tab = five_star_retake()
  match each(
    "review",
    "reload",
    "Take it again",
    "Back to the notes",
    "Start over",
    "Choose a show",
  ) {
    "review" => {
      wait_for_the_replay(tab)
      expect tab.texts(css(".stars")) == ["★★★★★"] and says_retake(tab)
      tab.click("Choose a show")
      expect tab.texts(css(".ticket:nth-child(2) .stars")) == ["☆☆☆☆☆"]
    }
    "reload" => {}
    button => {
      tab.press("p")
      tab.click(button)
      wait(2s)
    }
  }

  tab.reload()
  expect tab.texts(css(".ticket:nth-child(2) .stars")) == ["☆☆☆☆☆"]
}

test "after a retake, a fresh show's stars count" {
  set_time_limit(120s)
  tab = start("Matinée", frame_rate: 10)
  tear_the_costume(tab)
  retake_note(tab, 1)
  if each(true, false) {
    tear_the_costume(tab)
    tab.click("Go on again")
  } else {
    tab.press("p")
    tab.click("Start over")
  }

  expect sign(tab) == [] and tab.count(css(".curtain")) == 1
  wait(1s)
  play_well(tab, :matinee)
  wait_for_the_replay(tab)
  stars = tab.texts(css(".stars"))
  expect stars[0].starts_with("★★★") and not says_retake(tab)
  tab.reload()
  expect tab.texts(css(".ticket:nth-child(2) .stars")) == stars
}

test "a step that the clock cut short at its first tick still gets its count-in" {
  set_time_limit(120s)

  // With no tugs, the matinée's 25th step begins on its last tick.
  tab = start("Matinée", frame_rate: 4)
  for _ in 0..180 {
    is_behind = place_of(tab, ".partner").y < -115.0
    if is_behind { tab.key_down("up") }
    wait(500ms)
    if is_behind { tab.key_up("up") }
  }

  wait_for_the_replay(tab)
  notes = notes_in(tab)
  expect notes[24].starts_with("1:30") and notes[24].ends_with("cut short by the clock")

  retake_note(tab, 25)
  always(() => tab.count(css(".curtain")) == 0, () => wait(1990ms))
  wait(100ms)
  expect is_curtain_falling(tab)
  wait_for_the_replay(tab)
  expect notes_in(tab) == notes and tab.value("Place in the replay") == "5400"
}

const opening_step = "Opening step: watch his feet"

test "G hurries one step, whether it's tapped or kept down" {
  set_time_limit(120s)
  tab = start("Dress Rehearsal", frame_rate: 4)
  is_kept_down = each(false, true)
  wait_between(0, 89)
  tab.key_down("g")
  if not is_kept_down { tab.key_up("g") }
  tab.key_down("up")
  expect gauge(tab) == opening_step
  wait_between(89, 90)
  expect gauge(tab) == "The trot: in step"
  wait_between(90, 209)
  expect gauge(tab) == "The trot: in step"
  tab.key_up("up")
  wait_between(209, 210)
  expect gauge(tab) == opening_step

  wait_between(210, 300)
  if is_kept_down { tab.key_repeat("g") }
  wait_between(300, 359)
  expect gauge(tab) == opening_step
  wait_between(359, 360)
  expect gauge(tab) == "The cancan: out of step"

  tear_the_costume(tab)
  notes = notes_in(tab)
  expect notes[0] == "0:00 trot danced, 100% in step" and notes[1].starts_with("0:03 cancan")
}

test "an early tap waits for the step's first second, even on a screen that's quicker than the game" {
  tab = start("Matinée", frame_rate: each(4, 144))
  wait_between(0, 10)
  tab.press("g")
  wait_between(10, 59)
  expect gauge(tab) == opening_step
  wait_between(59, 60)
  expect gauge(tab).starts_with("The trot")
}

test "a tap while he's trotting isn't kept for the cancan, though one frame spans both" {
  tab = start("Dress Rehearsal", frame_rate: 4)
  tap = each(200, 265)
  wait_between(0, tap - 1)
  tab.press("g")
  wait_between(tap - 1, 419)
  expect gauge(tab) == opening_step
  wait_between(419, 420)
  expect gauge(tab) == "The cancan: out of step"
  wait(2s)
  tear_the_costume(tab)
  expect notes_in(tab)[1] == "0:04 cancan fumbled, 0% in step, no kick: hold kick (space)"
}

// Plays the ticket's three brisk routines, from the first tick of one of them.
fn dance_briskly(tab: BrowserTab, from: Int) {
  for (first, key) in [(0, "up"), (210, "space"), (420, "left")] {
    if first < from { continue }
    wait_between(first, first + 89)
    tab.press("g")
    tab.key_down(key)
    wait_between(first + 89, first + 209)
    tab.key_up(key)
    wait_between(first + 209, first + 210)
  }

  expect gauge(tab) == opening_step and tally(tab)[1..] == ["10", "1:10"]
}

test "the time that Go saves stays on the clock, in the notes and in a retake" {
  set_time_limit(120s)
  tab = start("Dress Rehearsal", frame_rate: 4)
  dance_briskly(tab, 0)
  tear_the_costume(tab)
  (notes, ticks) = (notes_in(tab), [89, 90, 209, 210, 299, 300, 420, 510, 630, 700])
  pictures = pictures_at(tab, ticks)
  expect notes[..3] == [
    "0:00 trot danced, 100% in step",
    "0:03 cancan danced, 100% in step",
    "0:07 left sidestep danced, 100% in step",
  ]

  // In the replay, he has stood still up to tick 89, and moves off at tick 90.
  entrance = pictures_at(tab, [0])[0][0]
  expect pictures[0][0] == entrance and pictures[1][0] != entrance

  retake_note(tab, 2)
  first = played_out(Performance(:rehearsal, 0), [Hold { key: :up, from: 90, to: 209 }], taps: [90])
  always(() => stage_matches(tab, first.frames[210]), () => wait(2s))
  dance_briskly(tab, 210)
  tear_the_costume(tab)
  expect notes_in(tab) == notes and pictures_at(tab, ticks) == pictures

  retake_note(tab, 2)
  wait(2s)
  wait_between(210, 359)
  expect gauge(tab) == opening_step
  wait_between(359, 360)
  expect gauge(tab) == "The cancan: out of step"
  tear_the_costume(tab)
  expect pictures_at(tab, ticks[..4]) == pictures[..4]
}

test "a press in a pause does nothing, even if the key is still down afterward" {
  tab = start("Matinée", frame_rate: 4)
  wait_between(0, 70)
  tab.press("p")
  tab.key_down("g")
  tab.click("On with the show")
  tab.key_repeat("g")
  wait_between(70, 104)
  expect gauge(tab) == opening_step
}

test "a retake is hurried by a press in its count-in, and by none from before it or from a pause" {
  set_time_limit(120s)
  tab = start("Matinée", frame_rate: 4)
  tear_the_costume(tab)

  moment = each("in the count", "before a pause", "at the notes", "before R", "in a pause")
  if moment == "at the notes" { tab.key_down("g") }
  retake_note(tab, 1)
  if moment is "in the count" | "before a pause" | "before R" { tab.press("g") }
  if moment == "before R" { tab.press("r") }
  if moment.ends_with("pause") {
    tab.press("p")
    if moment == "in a pause" { tab.key_down("g") }
    tab.click("On with the show")
  }

  first = if moment is "in the count" | "before a pause" { 60 } else { 105 }
  wait(2s)
  wait_between(0, first - 1)
  expect gauge(tab) == opening_step
  wait_between(first - 1, first)
  expect gauge(tab).starts_with("The trot")
}

test "G doesn't move the legs, or keep a tug spent" {
  tab = start("Dress Rehearsal", frame_rate: 4)
  tab.key_down("g")
  wait(500ms)
  expect place_of(tab, ".partner") == Vector { y: -100.0 }

  tab.click("Pause")
  tab.click("Start over")
  wait(1s)
  tab.key_repeat("g")
  expect lit_buttons(tab) == ["Go"]
  tab.key_down("down")
  wait(750ms)
  tab.key_down("right")
  expect prompt_box(tab).contains("Now let go!")
  tab.key_up("down")
  wait(100ms)
  expect not prompt_box(tab).contains("Now let go!")
}
