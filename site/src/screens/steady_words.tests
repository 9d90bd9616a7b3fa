// The pictures hold still while the words beside them change.
import test_tabs { BoundingBox, BrowserTab, css }
import ../helpers {
  is_in_window, is_inside, start, tear_the_costume, wait_between, wait_for_the_replay, window_sizes,
}

with test_tabs

// The stage's picture, once the prompter's words have been seen to be whole and clear of it.
fn stage_picture(tab: BrowserTab, width: Int, height: Int) -> BoundingBox {
  [picture, prompt, words] =
    tab.bounding_boxes(css(".inside, .prompt, .prompt > span")) else panic("the stage lacks a part")
  expect is_inside(words, prompt) and is_in_window(prompt, width, height)
  expect not words.overlaps(picture)
  picture
}

// The replay's two pictures and its slider, measured from the top of the page.
fn replay_parts(tab: BrowserTab) -> List<BoundingBox> {
  boxes = tab.bounding_boxes(css(".seats, .caption, .screen, input, figure"))
  (page, caption, parts) = (boxes[0], boxes[1], boxes[2..])
  expect is_inside(caption, page) and not caption.overlaps(parts[0])
  parts.map(part => BoundingBox { ..part, y: part.y - page.y })
}

test "the pictures keep their size and place all through a rehearsal and its replay" {
  set_time_limit(120s)
  (width, height) = each((568, 320), (667, 375), (800, 390), (932, 430), (390, 800), (1280, 800))
  tab = start("Dress Rehearsal", frame_rate: 4)
  tab.resize(width, height)
  picture = stage_picture(tab, width, height)
  var tick = 0
  while tab.texts(css(".strain")) != ["The cloth: split"] {
    if tick == 560 { tab.key_down("left") }
    wait_between(tick, tick + 40)
    tick += 40
    expect stage_picture(tab, width, height) == picture
  }

  wait_for_the_replay(tab)
  tab.click("Pause the replay")
  parts = replay_parts(tab)
  var captions = Set<Text>()
  for shown in 0..=tick + 160 by 50 {
    tab.type("Place in the replay", "{shown}")
    captions.add(tab.texts(css(".caption")).join(""))
    expect replay_parts(tab) == parts
  }

  expect captions.has("Second thoughts about a left sidestep")
}

// The replay's heading has least room beside it in a window that's only just 896 wide.
fn many_windows() -> List<(Int, Int)> { window_sizes() + [(896, 414), (896, 800), (1024, 600)] }

test "in a window of any shape, nothing that's said on stage moves the picture" {
  set_time_limit(5m)
  tab = start("Dress Rehearsal", frame_rate: 4)
  var pictures = Map<(Int, Int), BoundingBox>(), prompts = Set<Text>()

  // The prompts run from one line to two, and the news and the gauges change too.
  for (key, ticks) in [("up", 160), ("space", 120), ("right", 50), ("left", 300)] {
    tab.key_down(key)
    wait_between(0, ticks)
    tab.key_up(key)
    prompts.add(tab.texts(css(".prompt > span"))[0])
    for (width, height) in many_windows() {
      tab.resize(width, height)
      picture = stage_picture(tab, width, height)
      expect picture == pictures.get_or_insert((width, height), picture)
    }
  }

  expect prompts.has("Now hold ↑!")
  expect prompts.has("Heels click: that's a cancan. Get ready to hold Kick (Space).")
}

test "in a window of any shape, no caption moves the replay" {
  set_time_limit(5m)
  tab = start("Dress Rehearsal", frame_rate: 4)
  wait_between(0, 560)
  tear_the_costume(tab)
  tab.click("Pause the replay")
  var layouts = Map<(Int, Int), List<BoundingBox>>()
  for (tick, caption) in [
    (0, ""),
    (300, "A stitch flies"),
    (620, "Second thoughts about a left sidestep"),
  ] {
    tab.type("Place in the replay", "{tick}")
    expect tab.texts(css(".caption")).join("") == caption
    for (width, height) in many_windows() {
      tab.resize(width, height)
      parts = replay_parts(tab)
      expect parts == layouts.get_or_insert((width, height), parts)
    }
  }
}
