// Keys that are held. G, R, M and P have their tests with Go, retakes, the speaker and the pause.
import test_tabs { css, role, wait }
import ./helpers {
  lit_buttons, notes_in, place_of, stage_matches, start, stitches, tear_the_costume, wait_between,
}
import ./rules/helpers as rule_helpers { Hold, played_out }
import ./rules/performance { Performance }
import ./rules/vector { Vector }

with test_tabs

test "holding a key moves the hind legs, so he's seen off to the other side" {
  (key, side) = each(("left", 1.0), ("a", 1.0), ("right", -1.0), ("d", -1.0))
  tab = start("Dress Rehearsal")
  tab.key_down(key)
  wait(400ms)
  expect place_of(tab, ".partner").x * side > 20.0
  tab.key_up(key)
  wait(2s)
  expect place_of(tab, ".partner").x.abs() < 5.0
}

test "with two keys down for one direction, letting go of one changes nothing" {
  tab = start("Dress Rehearsal")
  tab.key_down("up")
  tab.key_down("w")
  tab.key_up("up")
  wait(2s)
  expect place_of(tab, ".partner") == Vector { y: -58.0 }
  expect tab.texts(css(".strain")) == ["The cloth: bunched"]
}

test "opposite keys are both lit, and come to the same as holding nothing" {
  set_time_limit(120s)
  idle = played_out(Performance(:rehearsal, 0), []).frames
  tab = start("Dress Rehearsal", frame_rate: 4)
  tab.key_down("left")
  tab.key_down("right")
  wait_between(0, 271)
  expect lit_buttons(tab) == ["←", "→"] and stitches(tab) == "10" and stage_matches(tab, idle[271])
  wait_between(271, 272)
  expect stitches(tab) == "9" and stage_matches(tab, idle[272])

  tab.key_up("left")
  tab.key_up("right")
  tear_the_costume(tab)
  expect notes_in(tab)[0] == "0:00 trot fumbled, 20% in step, too far behind: hold ↑"
}

test "a key does nothing with Ctrl, Alt or Command, and works as usual with Shift" {
  modifier = each("ctrl", "alt", "meta", "shift")
  holds: List<Hold> = if modifier == "shift" { [Hold { key: :right }] } else { [] }
  tab = start("Dress Rehearsal", frame_rate: 4)
  tab.key_down(modifier)
  tab.key_down("right")
  wait_between(0, 30)
  expect stage_matches(tab, played_out(Performance(:rehearsal, 0), holds).frames[30])
  expect lit_buttons(tab) == if modifier == "shift" { ["→"] } else { [] }
}

test "Command lets go of a key that's already held, and no other modifier does" {
  modifier = each("ctrl", "alt", "meta", "shift")
  tab = start("Dress Rehearsal", frame_rate: 4)
  tab.key_down("right")
  expect lit_buttons(tab) == ["→"]
  tab.key_down(modifier)
  expect lit_buttons(tab) == if modifier == "meta" { [] } else { ["→"] }
}

type PauseTiming = not_at_all | before_the_key | while_it_is_down

// Whether the show is paused once the key has been let go, and whether the sound was switched.
fn after_holding(key: Str, timing: PauseTiming, repeats: Int) -> (Bool, Bool) {
  tab = start("Gala Night", frame_rate: 4, has_sound: true)
  setting = tab.stored(:local, "muted")
  if timing == :before_the_key { tab.click("Pause") }
  tab.key_down(key)
  if timing == :while_it_is_down and tab.count(role(:dialog)) == 0 { tab.click("Pause") }
  for _ in 0..repeats { tab.key_repeat(key) }
  tab.key_up(key)

  outcome = (tab.count(role(:dialog)) == 1, tab.stored(:local, "muted") != setting)
  tab.close()
  outcome
}

test "a key that repeats does just what one press of it does" {
  set_time_limit(120s)
  key = each("escape", "p", "m", "space", "enter")
  timing = each(PauseTiming.not_at_all, PauseTiming.before_the_key, PauseTiming.while_it_is_down)
  expect after_holding(key, timing, 1) == after_holding(key, timing, 0)
}
