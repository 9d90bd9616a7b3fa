import test_tabs { becomes_true, css, open_tab, role, wait }
import ../footwork { Feet }
import ../helpers {
  feet_in, gauge, is_in_window, notes_in, place_of, prompt_box, retake_note, stage_matches, start,
  stitches, tally, tear_the_costume, wait_between, window_sizes,
}
import ../rules/helpers as rule_helpers { played_out }
import ../rules/performance { Performance }
import ../rules/routine { Routine }
import ../telltales { looks_like }

with test_tabs

// A test's tab takes no notice of opacity, and skips to the end of every animation. So the tests of
// those read the style sheet, and test/in_sight.py looks at the pixels.
const style_sheet: Str = embed "stage.css"

// Each property and value that's set by a rule whose selector mentions this.
fn styles_of(name: Str) -> List<(Text, Text)> {
  var styles = List<(Text, Text)>()
  for rule in style_sheet.split('}') {
    (selector, some(body)) = rule.cut_last('{') else continue
    if not selector.contains(name) { continue }
    for declaration in body.split(';') {
      (property, some(value)) = declaration.cut(':') else continue
      styles.push((property.trim(), value.trim()))
    }
  }

  styles
}

test "the tally and the gauges follow the first routine" {
  tab = start("Dress Rehearsal")
  expect tally(tab) == ["0 of 4", "10", "1:20"]
  expect tab.texts(css(".gauge")) == ["Opening step: watch his feet", "The cloth: easy"]
  expect tab.is_visible("Foot forward: that's a trot. Get ready to hold ↑.")

  wait(3200ms)
  expect tab.texts(css(".gauge")) == ["The trot: out of step", "The cloth: taut"]
  expect tab.is_visible("Now hold ↑!")
  tab.key_down("up")
  wait(1200ms)
  expect tab.texts(css(".gauge")) == ["The trot: in step", "The cloth: easy"]
  expect tally(tab) == ["1 of 4", "10", "1:16"]
  expect tab.is_visible("A cheer! That was mark 1.")
  wait(500ms)
  expect tab.is_visible("Applause for the trot!")
  wait(2s)
  expect not tab.is_visible("Applause for the trot!")
}

test "the prompter names the kick's button as well as its key" {
  tab = start("Dress Rehearsal")
  wait(5s)
  expect tab.is_visible("Heels click: that's a cancan. Get ready to hold Kick (Space).")
  wait(2500ms)
  expect tab.is_visible("Now hold Kick (Space)!")
}

test "a nudge leaves his mind alone, and a firm tug changes it" {
  tab = start("Dress Rehearsal")
  tab.key_down("right")
  wait(300ms)
  tab.key_up("right")
  wait(1s)
  expect prompt_box(tab).contains("trot")

  tab.key_down("right")
  wait(700ms)
  expect tab.is_visible("Gerald: “Oh, all right then.”")
    and tab.is_visible("That told him. Now let go!")
  tab.key_up("right")
  wait(2s)
  expect gauge(tab) == "Opening step: watch his feet"
  wait(500ms)
  expect gauge(tab).contains("The right wheel")
}

test "he can be tugged into a reverse, and followed into the wings" {
  set_time_limit(120s)
  tab = start("Matinée", frame_rate: 4)
  tab.key_down("down")
  wait_between(0, 36)
  expect not tab.has_text(css(".news"), "Gerald:")
  wait_between(36, 37)
  expect tab.has_text(css(".news"), "Gerald:")
  tab.key_up("down")

  wait_between(37, 141)
  tab.key_down("down")
  wait_between(141, 191)
  expect not tab.is_visible("A thud. The stage manager says a word.")
  wait_between(191, 192)
  expect tab.is_visible("A thud. The stage manager says a word.")
  wait_between(192, 261)
  expect stitches(tab) == "10"
  tab.key_up("down")

  tear_the_costume(tab)
  expect notes_in(tab)[1] == "0:00 reverse danced, 100% in step"
  expect tab.texts(css(".highlights button"))[0] == "0:03 Straight into the wings"
}

test "as the last stitch goes, there's a rip, and the prompter calls for the curtain" {
  tab = start("Dress Rehearsal", frame_rate: 4)
  tab.key_down("left")
  wait_between(0, 211)
  expect stitches(tab) == "1" and tab.is_visible("That told him. Now let go!")
  wait_between(211, 212)
  expect stitches(tab) == "0" and tab.is_visible("Curtain! Somebody get the curtain!")
  expect tab.is_visible("R-r-r-rip. It's suddenly very drafty.")
}

test "in every show, his shoes are seen to give a routine away for a second before he dances it" {
  set_time_limit(120s)
  (title, first) = each(
    ("Dress Rehearsal", Routine.trot),
    ("Matinée", Routine.trot),
    ("Gala Night", Routine.cancan),
  )
  (tug, routine) = each(
    ("up", first),
    ("left", Routine.wheel_left),
    ("right", Routine.wheel_right),
    ("down", Routine.reverse_trot),
  )
  tab = start(title, frame_rate: 10)
  tab.key_down(tug)

  var seen = List<Feet>()
  while gauge(tab).contains("Opening step") and seen.size < 40 {
    seen.push(feet_in(tab, ".partner"))
    wait(100ms)
    if seen.size == 8 { tab.key_up(tug) }
  }

  expect gauge(tab).contains("The {routine.label}:")
  expect seen.size >= 10
  for feet in seen[seen.size - 10..] {
    expect Routine.all.filter(other => looks_like(feet, other)) == [routine]
  }
}

test "the warning is on the screen before a stitch goes, however slow the machine" {
  set_time_limit(120s)
  tab = start(each("Dress Rehearsal", "Matinée", "Gala Night"), frame_rate: each(1, 30))
  expect not tab.is_visible(role(:alert))
  tab.key_down("left")
  expect becomes_true(10s, () => tab.is_visible(role(:alert)))
  expect stitches(tab) == "10"
  expect becomes_true(60s, () => tab.texts(css(".strain")) == ["The cloth: split"])
  expect stitches(tab) == "0"
}

test "in every show, the banner is up just while the cloth is drawn stretched, time after time" {
  set_time_limit(120s)
  tab = start(each("Dress Rehearsal", "Matinée", "Gala Night"), frame_rate: 10)
  var warnings = 0, frames_warned = 0, stitches_seen = "10"
  for _ in 0..150 {
    // The player pulls until a stitch or two have gone, and then comes back for a moment.
    key = if frames_warned >= 10 { "right" } else { "left" }
    tab.key_down(key)
    wait(100ms)
    tab.key_up(key)

    // A frame is 6 ticks, so the 45 before a stitch goes are seen in at least 7.
    remaining = stitches(tab)
    expect remaining == stitches_seen or frames_warned >= 7
    stitches_seen = remaining
    if stitches_seen == "0" or warnings == 3 { break }

    partner = place_of(tab, ".partner")
    stretch = partner.x.hypot(min(partner.y + 100.0, 0.0))
    is_warned = tab.texts(role(:alert)) == ["The seam is straining! Get back behind him!"]
    expect stretch.is_near(58.0, 0.1) or is_warned == (stretch > 58.0)
    frames_warned = if is_warned { frames_warned + 1 } else { 0 }
    if frames_warned == 1 { warnings += 1 }
  }

  expect stitches_seen != "10" and warnings >= 2
}

test "the banner is up for the three quarters of a second before the first stitch goes" {
  tab = start("Matinée")
  tab.key_down("left")
  var warned_for = 0ms
  while stitches(tab) == "10" {
    warned_for = if tab.is_visible(role(:alert)) { warned_for + 50ms } else { 0ms }
    wait(50ms)
  }

  expect warned_for == 750ms
}

test "no style fades, clips or delays the banner, or what it's in" {
  styles = styles_of(each(".strain-warning", ".news", ".stage"))
  expect not styles.is_empty()
  for veil in ["opacity", "filter", "mask", "clip", "animation", "transition"] {
    expect styles.filter(((property, _)) => property.contains(veil)) == []
  }
}

test "the banner is inside the window, with nothing over it, on a screen of any shape" {
  set_time_limit(120s)
  tab = start("Gala Night", frame_rate: 4)
  tab.key_down("left")
  expect becomes_true(10s, () => tab.is_visible(role(:alert)))
  for (width, height) in window_sizes() {
    tab.resize(width, height)
    banner = tab.bounding_box(role(:alert))
    expect is_in_window(banner, width, height)

    // This fails if something else is at that point.
    tab.point_at(role(:alert), banner.width / 2.0, banner.height / 2.0)
  }
}

fn milliseconds_in(word: Str) -> F64? {
  if word.strip_suffix("ms") is some(number) { return number.to_float() }
  (try word.strip_suffix("s")).to_float().map(seconds => seconds * 1000.0)
}

test "the curtain has had its time to rise before the first tick is played" {
  // Both a duration and a delay keep it down.
  times = styles_of(".curtain")
    .filter(((property, value)) => property.starts_with("animation") and not value.contains("fall"))
    .flat_map(((_, value)) => value.split(' ').list().filter_map(milliseconds_in))
  expect not times.is_empty()

  tab = open_tab("/")
  tab.press("m")
  tab.click("Play the Gala Night")
  always(
    () => tab.attribute(css(".routine .level"), "style") == "width: 0%;",
    () => wait(Duration.from_ms(times.sum().to_int_clamped())),
  )
  expect gauge(tab) == "Opening step: watch his feet"
}

test "with reduced motion there's no curtain to see, but the first tick waits just as long" {
  set_time_limit(120s)
  is_reduced = each(false, true)
  tab = open_tab("/")
  tab.set_reduced_motion(is_reduced)
  tab.press("m")
  tab.click("Play the Gala Night")
  expect tab.is_visible(css(".curtain")) == not is_reduced

  frames = played_out(Performance(:gala, 0), []).frames
  wait(1s)
  expect stage_matches(tab, frames[0])
  wait_between(0, 1)
  expect stage_matches(tab, frames[1])
}

test "an opening step is seen before its dance, however slow the machine" {
  tab = start("Gala Night", frame_rate: 1)
  var sightings = 0
  for _ in 0..10 {
    wait(1s)
    if gauge(tab).contains("The cancan") { break }
    if looks_like(feet_in(tab, ".partner"), :cancan) { sightings += 1 }
  }

  expect gauge(tab).contains("The cancan") and sightings >= 3
}

test "nothing on a screen of any shape hides his shoes, even when he is far ahead" {
  set_time_limit(120s)

  // An idle player is left this far behind by the rehearsal's trot, and by the gala's gallop.
  (title, gap) = each(("Dress Rehearsal", 160.0), ("Gala Night", 190.0))
  tab = start(title, frame_rate: 4)
  for is_stretched in [false, true] {
    if is_stretched {
      expect becomes_true(10s, () => place_of(tab, ".partner").y < -gap)
    }

    for (width, height) in window_sizes() {
      tab.resize(width, height)
      overlays =
        tab.bounding_boxes(css(".curtain, .tally, .gauge, .news p, .crib, .prompt, .pad button"))
      for shoe in tab.bounding_boxes(css(".partner .upper")) {
        expect is_in_window(shoe, width, height) and shoe.width > 10.0
        expect not overlays.any(overlay => overlay.overlaps(shoe))
      }
    }
  }
}

test "on a screen of any shape, a retake's count-in hides neither his shoes nor the warning" {
  set_time_limit(120s)
  tab = start("Dress Rehearsal", frame_rate: 4)
  wait(6s)
  tear_the_costume(tab)

  // He's a meter ahead as the first step begins, and has dragged the cloth tight by the second.
  (note, warnings) = each((1, 0), (2, 1))
  retake_note(tab, note)
  expect tab.count(role(:alert)) == warnings
  for (width, height) in window_sizes() {
    tab.resize(width, height)
    sign = tab.bounding_box(css(".retake.counting"))
    expect is_in_window(sign, width, height)
    parts =
      tab.bounding_boxes(css(".partner .upper, .stitch, .news p, .gauge, .prompt, .stage button"))
    expect not parts.any(part => part.overlaps(sign))
  }
}

test "on a screen of any shape, the buttons and words are in the window and clear of each other" {
  set_time_limit(120s)
  tab = start("Dress Rehearsal", frame_rate: 4)
  for (width, height) in window_sizes() {
    tab.resize(width, height)
    parts = tab.bounding_boxes(css(".stage button, .tally, .gauge, .prompt"))
    for i, part in parts {
      expect is_in_window(part, width, height)
      expect not parts[..i].any(other => other.overlaps(part))
    }
  }
}

test "his shoes can be made out on a small phone that's turned sideways" {
  set_time_limit(120s)
  tab = start("Dress Rehearsal", frame_rate: 4)
  tab.resize(568, 320)
  expect tab.bounding_box(css(".partner .left-leg .upper")).width > 10.0
}

test "the strain gauge measures the stretch that's drawn" {
  tab = start("Dress Rehearsal", frame_rate: 10)
  wait(3300ms)

  // 49 ticks of trotting stretch the cloth by 46.99 cm. The gauge counts whole ones, out of 80.
  expect place_of(tab, ".partner").y == -147.0
  expect tab.attribute(css(".strain .level"), "style") == "width: 57%;"
}
