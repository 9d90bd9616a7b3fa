// Steps and questions that the page tests share.
import test_tabs { BoundingBox, BrowserTab, becomes_true, css, open_tab, wait }
import ./footwork { Feet, Foot }
import ./rules/frame { Frame }
import ./rules/helpers { Key }
import ./rules/routine { ticks_per_second }
import ./rules/vector { Vector }

// Starts a show, and waits for the curtain to rise. Sound needs a real browser, which is slower.
pub fn start(title: Str, frame_rate: Int = 20, has_sound: Bool = false) -> BrowserTab {
  tab = open_tab("/")
  tab.set_frame_rate(frame_rate)
  if not has_sound { tab.press("m") }
  tab.click("Play the {title}")
  wait(1s)
  tab
}

// These are two common phones, and then every pairing from a zoomed-in laptop to a large window.
// The layout changes at a width of 832 and a height of 480, and when the window is upright.
pub fn window_sizes() -> List<(Int, Int)> {
  var sizes: List<(Int, Int)> = [(360, 640), (740, 360)]
  for width in [320, 400, 480, 568, 700, 832, 1280] {
    for height in [240, 320, 400, 480, 800] { sizes.push((width, height)) }
  }

  sizes
}

pub fn is_inside(inner: BoundingBox, outer: BoundingBox) -> Bool {
  outer.x <= inner.x
    and inner.x + inner.width <= outer.x + outer.width
    and outer.y <= inner.y
    and inner.y + inner.height <= outer.y + outer.height
}

// With an overhang, it may stick out by that many pixels at the top and the bottom.
pub fn is_in_window(box: BoundingBox, width: Int, height: Int, overhang: F64 = 0.0) -> Bool {
  is_inside(box, BoundingBox {
    x: 0.0,
    y: -overhang,
    width: F64(width),
    height: F64(height) + 2.0 * overhang,
  })
}

// Plays from one tick to another. A key that goes down next counts from the tick after that.
pub fn wait_between(earlier: Int, later: Int) { wait(1s * (later - earlier) / ticks_per_second) }

// Presses the wanted keys, and lets go of the rest.
pub fn hold_only(tab: BrowserTab, wanted: [Key], edit held: List<Key>) {
  for key in held.filter(key => not wanted.has(key)) { tab.key_up(key.name) }
  for key in wanted.filter(key => not held.has(key)) { tab.key_down(key.name) }
  held = wanted
}

const key_words: List<(Text, Key)> = [
  ("↑", :up), ("↓", :down), ("←", :left), ("→", :right), ("Space", :space),
]

// The keys that a player holds on hearing these words from the prompter.
pub fn keys_called_for(advice: Str) -> List<Key> {
  if advice.contains("Get ready") and not advice.contains("early") { return [] }
  key_words.filter(((word, _)) => advice.contains(word)).map(((_, key)) => key)
}

pub fn gauge(tab: BrowserTab) -> Text { only_text(tab, ".routine") }

pub fn prompt_box(tab: BrowserTab) -> Text { only_text(tab, ".prompt") }

fn only_text(tab: BrowserTab, selector: Str) -> Text {
  [text] = tab.texts(css(selector)) else panic("there isn't just one of those")
  text
}

// The marks, the stitches and the time that's left.
pub fn tally(tab: BrowserTab) -> List<Text> { tab.texts(css(".tally dd")) }

pub fn stitches(tab: BrowserTab) -> Text { tally(tab)[1] }

pub fn time_left(tab: BrowserTab) -> Text { tally(tab)[2] }

// A button that's stuck down mustn't go unnoticed by being hidden.
pub fn lit_buttons(tab: BrowserTab) -> List<Text> {
  lit = css(".pad [aria-pressed=true]")
  symbols = tab.texts(lit)
  expect symbols.size == tab.count(lit)
  symbols
}

pub fn is_curtain_falling(tab: BrowserTab) -> Bool { tab.count(css(".curtain.falling")) == 1 }

// The arguments of one step in an element's transform, such as "rotate".
pub fn transform_of(tab: BrowserTab, selector: Str, step: Str) -> List<F64> {
  transform = tab.attribute(css(selector), "transform") else panic("it has no transform")
  (_, rest) = transform.cut_text("{step}(")
  (inside, _) = (rest else panic("it has no such step")).cut(')')
  inside.split(' ').list().map(word => word.to_float() else panic("that isn't a number"))
}

pub fn place_of(tab: BrowserTab, selector: Str) -> Vector {
  numbers = transform_of(tab, selector, "translate")
  Vector { x: numbers[0], y: numbers[1] }
}

// Whether the stage has both halves, the marks, the stitches and his opening step as in this frame.
pub fn stage_matches(tab: BrowserTab, now: Frame) -> Bool {
  (hind, partner) = (now.horse.hind, now.horse.relative(now.horse.hind))
  progress = "width: {(now.mind.progress() * 100.0).round()}%;"
  figures = ["{now.marks_hit} of {now.show.marks().size}", "{now.seam.stitches}"]
  place_of(tab, ".floor").distance_to(Vector { x: -hind.x, y: hind.y }) < 0.1
    and place_of(tab, ".partner").distance_to(Vector { x: -partner.x, y: partner.y }) < 0.1
    and tally(tab)[..2] == figures
    and tab.attribute(css(".routine .level"), "style") == progress
}

// Reads a pair of his shoes back from the picture.
pub fn feet_in(tab: BrowserTab, selector: Str) -> Feet {
  Feet { left: foot_in(tab, "{selector} .left-leg"), right: foot_in(tab, "{selector} .right-leg") }
}

// The top of a shoe is what the player mostly sees, and it's drawn 10 above the floor.
fn foot_in(tab: BrowserTab, leg: Str) -> Foot {
  place = place_of(tab, "{leg} .upper")
  Foot {
    at: Vector { x: place.x, y: -place.y - 10.0 },
    turn: -transform_of(tab, "{leg} .upper", "rotate")[0],
  }
}

// The quickest way to the replay is to pull until the costume splits.
pub fn tear_the_costume(tab: BrowserTab) {
  tab.key_down("left")
  expect becomes_true(30s, () => tab.is_visible("What the audience saw"))
  tab.key_up("left")
}

pub fn wait_for_the_replay(tab: BrowserTab) {
  expect becomes_true(120s, () => tab.count(css(".seats")) == 1)
}

// A part of the director's note with this number, counting from 1.
pub fn in_note(number: Int, selector: Str) -> Text {
  css(".notepad li:nth-child({number}) {selector}")
}

// The simulated browser doesn't capitalize a routine's name, as Chromium does.
pub fn notes_in(tab: BrowserTab) -> List<Text> {
  tab.texts(css(".note")).map(note => note.lower_ascii())
}

pub fn retake_note(tab: BrowserTab, number: Int) { tab.click(in_note(number, ".again")) }

pub fn retake_sign(tab: BrowserTab) -> List<Text> { tab.texts(css(".stage .retake")) }

pub fn says_retake(tab: BrowserTab) -> Bool { tab.has_text(css(".newspaper"), "This was a retake") }

// Where the replay draws each half, his shoes and a hoof, at each of these ticks.
pub fn pictures_at(tab: BrowserTab, ticks: [Int]) -> List<List<Vector>> {
  var pictures = List<List<Vector>>()
  for tick in ticks {
    tab.type("Place in the replay", "{tick}")
    pictures.push(
      [".front-half", ".back-half", ".partner", ".left-hoof"].map(part => place_of(tab, part))
    )
  }

  pictures
}
