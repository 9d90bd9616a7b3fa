import test_tabs { BrowserTab, css, wait }
import ../helpers {
  gauge, hold_only, in_note, is_in_window, notes_in, place_of, start, tear_the_costume,
  wait_for_the_replay,
}
import ../rules/helpers as rule_helpers { Key }

with test_tabs

fn marked(tab: BrowserTab) -> List<Text> { tab.texts(css("[aria-current=true] .time")) }

test "a fumble's note has its time, routine, percentage, cause and keys" {
  set_time_limit(120s)
  tab = start("Dress Rehearsal", frame_rate: 4)
  wait(14s)
  tear_the_costume(tab)
  expect notes_in(tab)[..3] == [
    "0:00 trot fumbled, 20% in step, too far behind: hold ↑",
    "0:04 cancan fumbled, 0% in step, no kick: hold kick (space)",
    "0:09 left sidestep fumbled, 23% in step, too far right: hold ←",
  ]
}

test "a routine that's danced needs no advice" {
  tab = start("Gala Night", frame_rate: 4)
  tab.key_down("space")
  wait(4s)
  tear_the_costume(tab)
  expect notes_in(tab)[0] == "0:00 cancan danced, 100% in step"
}

test "a note says what he changed to, and what cut him short" {
  tab = start("Matinée", frame_rate: 4)
  tear_the_costume(tab)
  expect notes_in(tab)
    == ["0:00 trot talked out of, to a left wheel", "0:00 left wheel cut short by the split"]
}

test "choosing a note plays from its first tick, and the mark follows the replay" {
  set_time_limit(120s)
  tab = start("Dress Rehearsal", frame_rate: 4)
  wait(10s)
  tear_the_costume(tab)
  tab.click("Pause the replay")
  expect marked(tab) == ["0:00"]

  match each("mouse", "enter", "space") {
    "mouse" => tab.click(in_note(2, ".note"))
    key => tab.press_in(in_note(2, ".note"), key)
  }

  expect tab.value("Place in the replay") == "270" and marked(tab) == ["0:04"]
  wait(5s)
  expect marked(tab) == ["0:09"]

  tab.click("Pause the replay")
  for (tick, time) in [(539, "0:04"), (540, "0:09"), (269, "0:00")] {
    tab.type("Place in the replay", "{tick}")
    expect marked(tab) == [time]
  }
}

// Keeps behind him for the gala's 100 seconds, and tugs him out of some of his first steps. Each
// step of a test is slow in Chromium, so it looks only every three quarters of a second.
fn play_a_long_gala() -> BrowserTab {
  tab = start("Gala Night", frame_rate: 4)
  var tugs = 0, held = List<Key>()
  for _ in 0..133 {
    partner = place_of(tab, ".partner")
    var keys = List<Key>()
    if partner.x.abs() > 25.0 {
      keys.push(if partner.x < 0.0 { :left } else { :right })
    }

    if partner.y < -115.0 { keys.push(:up) }
    if tugs < 20 and keys.is_empty() and gauge(tab).contains("Opening step") {
      keys.push(if tugs % 2 == 0 { :left } else { :right })
      tugs += 1
    }

    hold_only(tab, keys, edit held)
    wait(750ms)
  }

  hold_only(tab, [], edit held)
  wait_for_the_replay(tab)
  tab.click("Pause the replay")
  tab
}

test "forty notes leave the picture and the review alone, and the last can be reached" {
  set_time_limit(5m)
  tab = play_a_long_gala()
  count = tab.count(css(".note"))
  expect count >= 40 and tab.is_visible("★ Stay in one piece")
  (last, retake) = (in_note(count, ".note"), in_note(count, ".again"))
  last_time = tab.texts(in_note(count, ".time"))

  // The pictures were this wide before there were any notes.
  for (width, height, picture_width) in [(390, 800, 366.0), (800, 390, 768.0), (1280, 800, 888.0)] {
    tab.resize(width, height)
    picture = tab.bounding_box(css(".screen"))
    expect picture.width == picture_width and picture.height == picture_width * 9.0 / 16.0
    expect not tab.overflows_horizontally(css("html, .notepad ol, .notepad li, .note"))
    expect tab.bounding_box(css(".newspaper")).y < tab.bounding_box(css(".notepad")).y

    tab.type("Place in the replay", "0")
    tab.focus("Choose a show")
    for _ in 1..count * 2 { tab.press("tab") }
    expect tab.is_focused(last)
    expect is_in_window(tab.bounding_box(last), width, height, overhang: 0.5)
    tab.press("enter")
    expect marked(tab) == last_time

    // Choosing a note has brought the picture back into sight.
    chosen = tab.bounding_box(css(".screen"))
    expect 0.0 < chosen.y + chosen.height / 4.0 and chosen.y + chosen.height * 0.75 < F64(height)

    tab.type("Place in the replay", "0")
    tab.tap(last)
    expect marked(tab) == last_time

    tab.press("tab")
    expect tab.is_focused(retake)
    expect is_in_window(tab.bounding_box(retake), width, height, overhang: 0.5)
    box = tab.bounding_box(retake)
    tab.point_at(retake, box.width / 2.0, box.height / 2.0)  // This fails if it's covered.
  }

  tab.resize(390, 800)
  tab.tap(retake)
  expect tab.is_visible("Retake in 2")
}
