import test_tabs { css, wait }
import ../helpers { place_of, start, tear_the_costume }

with test_tabs

test "two thumbs hold two buttons, and an interrupted touch lets go of both" {
  set_time_limit(120s)
  tab = start("Dress Rehearsal", frame_rate: 10)
  tab.resize(390, 800)
  tab.finger_down("Left", 20.0, 20.0)
  tab.finger_down("Forward", 20.0, 20.0, finger: 2)
  wait(600ms)
  partner = place_of(tab, ".partner")
  expect partner.x > 15.0 and partner.y > -85.0
  expect tab.texts(css(".pad [aria-pressed=true]")) == ["↑", "←"]
  tab.cancel_touch()
  expect tab.count(css(".pad [aria-pressed=true]")) == 0
}

test "a button is released even if the pointer has slid off it" {
  set_time_limit(120s)
  tab = start("Dress Rehearsal", frame_rate: 10)
  tab.hover("Kick")
  tab.pointer_down()
  tab.point_at("Kick", 500.0, -300.0)
  expect tab.texts(css(".pad [aria-pressed=true]")) == ["Space"]
  tab.pointer_up()
  expect tab.count(css(".pad [aria-pressed=true]")) == 0
}

test "every screen fits a phone" {
  set_time_limit(120s)
  tab = start("Dress Rehearsal", frame_rate: 4)
  tab.resize(360, 640)
  pad = tab.bounding_box(css(".pad"))
  expect pad.x + pad.width <= 360.0 and pad.y + pad.height <= 640.0
  expect not pad.overlaps(tab.bounding_box(css(".prompt")))
  tear_the_costume(tab)
  expect not tab.overflows_horizontally(css("html"))
  tab.click("Choose a show")
  expect not tab.overflows_horizontally(css("html"))
}
