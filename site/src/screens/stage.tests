import test_tabs { becomes_true, css, role, wait }
import ../footwork { Feet }
import ../helpers { feet_in, place_of, start }
import ../rules/routine { Routine }
import ../telltales { looks_like }

with test_tabs

test "the tally and the gauges follow the first routine" {
  tab = start("Dress Rehearsal")
  expect tab.texts(css(".tally dd")) == ["0 of 4", "10", "1:20"]
  expect tab.texts(css(".gauge")) == ["Opening step: watch his feet", "The cloth: easy"]
  expect tab.is_visible("Foot forward: that's a trot. Get ready to hold ↑.")

  wait(3200ms)
  expect tab.texts(css(".gauge")) == ["The trot: out of step", "The cloth: taut"]
  expect tab.is_visible("Now hold ↑!")
  tab.key_down("up")
  wait(1200ms)
  expect tab.texts(css(".gauge")) == ["The trot: in step", "The cloth: easy"]
  expect tab.texts(css(".tally dd")) == ["1 of 4", "10", "1:16"]
  expect tab.is_visible("A cheer! That was mark 1.")
  wait(500ms)
  expect tab.is_visible("Applause for the trot!")
  wait(2s)
  expect not tab.is_visible("Applause for the trot!")
}

test "a nudge leaves his mind alone, and a firm tug changes it" {
  tab = start("Dress Rehearsal")
  tab.key_down("right")
  wait(300ms)
  tab.key_up("right")
  wait(1s)
  expect tab.has_text(css(".prompt"), "trot")

  tab.key_down("right")
  wait(700ms)
  expect tab.is_visible("Gerald: “Oh, all right then.”")
    and tab.is_visible("That told him. Now let go!")
  tab.key_up("right")
  wait(2s)
  expect tab.texts(css(".routine")) == ["Opening step: watch his feet"]
  wait(500ms)
  expect tab.has_text(css(".routine"), "The right wheel")
}

test "in every show, his shoes are seen to give a routine away for a second before he dances it" {
  (title, first) = each(
    ("Dress Rehearsal", Routine.trot),
    ("Matinée", Routine.trot),
    ("Gala Night", Routine.cancan),
  )
  (tug, routine) = each(
    ("up", first),
    ("left", Routine.wheel_left),
    ("right", Routine.wheel_right),
    ("down", Routine.reverse_trot),
  )
  tab = start(title, frame_rate: 10)
  tab.key_down(tug)

  var seen = List<Feet>()
  while tab.has_text(css(".routine"), "Opening step") and seen.size < 40 {
    seen.push(feet_in(tab, ".partner"))
    wait(100ms)
    if seen.size == 8 { tab.key_up(tug) }
  }

  expect tab.has_text(css(".routine"), "The {routine.label}:")
  expect seen.size >= 10
  for feet in seen[seen.size - 10..] {
    expect Routine.all.filter(other => looks_like(feet, other)) == [routine]
  }
}

test "the warning is on the screen before a stitch goes, however slow the machine" {
  tab = start("Dress Rehearsal", frame_rate: each(1, 30))
  expect not tab.is_visible(role(:alert))
  tab.key_down("left")
  expect becomes_true(10s, () => tab.is_visible(role(:alert)))
  expect tab.texts(css(".tally dd"))[1] == "10"
  expect becomes_true(60s, () => tab.texts(css(".strain")) == ["The cloth: split"])
  expect tab.texts(css(".tally dd"))[1] == "0"
}

test "a pause stops the clock, and lets go of the keys" {
  tab = start("Dress Rehearsal")
  wait(200ms)
  tab.key_down("left")
  match each("button", "key", "away") {
    "button" => tab.click("Pause")
    "key" => tab.press("escape")
    else => {
      tab.hide()
      tab.show()
    }
  }

  wait(30s)
  tab.click("On with the show")
  wait(1500ms)
  expect tab.texts(css(".tally dd")) == ["0 of 4", "10", "1:19"]
  expect place_of(tab, ".partner").x == 0.0
}

test "after the Pause button has been used, Space still kicks and doesn't press it" {
  tab = start("Gala Night")
  wait(200ms)
  tab.click("Pause")
  tab.click("On with the show")
  tab.key_down("space")
  wait(2s)
  expect tab.texts(css(".routine")) == ["The cancan: in step"]
  tab.key_up("space")
  wait(200ms)
  expect tab.texts(css(".routine")) == ["The cancan: out of step"] and tab.count(role(:dialog)) == 0
}

test "a show can be started over, and one that's abandoned gets no review" {
  tab = start("Matinée", frame_rate: 4)
  wait(3s)
  tab.press("p")
  tab.click("Start over")
  wait(2600ms)
  expect tab.texts(css(".tally dd")) == ["0 of 5", "10", "1:29"]
  tab.press("p")
  tab.click("Choose a show")
  expect tab.is_visible("Play the Matinée") and tab.stored(:local, "scrapbook") is none
}

test "M turns the sound off, and that's remembered" {
  set_time_limit(120s)
  tab = start("Matinée", frame_rate: 4, has_sound: true)
  tab.press("m")
  tab.reload()
  tab.click("Play the Matinée")
  tab.click("Turn the sound on")
  expect tab.is_visible("Turn the sound off")
}

test "the strain gauge measures the stretch that's drawn" {
  tab = start("Dress Rehearsal", frame_rate: 10)
  wait(3300ms)

  // 49 ticks of trotting stretch the cloth by 46.99 cm. The gauge counts whole ones, out of 80.
  expect place_of(tab, ".partner").y == -147.0
  expect tab.attribute(css(".strain .level"), "style") == "width: 57%;"
}
