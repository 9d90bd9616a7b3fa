import test_tabs { BrowserTab, css, open_blank_tab, open_tab, wait }
import ../helpers { feet_in, is_in_window, place_of, start, tally, tear_the_costume, window_sizes }
import ../rules/routine { Routine }
import ../telltales { looks_like }

with test_tabs

test "each ticket opens its own show, and only the rehearsal has a prompter" {
  (title, marks, time, prompts) = each(
    ("Dress Rehearsal", "0 of 4", "1:20", 1),
    ("Matinée", "0 of 5", "1:30", 0),
    ("Gala Night", "0 of 6", "1:40", 0),
  )
  tab = start(title)
  expect tally(tab) == [marks, "10", time]
  expect tab.count(css(".prompt")) == prompts
}

test "the foyer has a horse on the move, and a card for every step" {
  tab = open_tab("/")
  tab.set_frame_rate(4)
  cards = tab.texts(css(".crib li"))
  expect cards.size == 9 and cards[3] == "left wheel Toe points left: hold ↑ and →"
  expect cards[7] == "cancan Heels click: hold Kick (Space)"
  wait(6s)
  expect place_of(tab, ".front-half").x > -200.0
}

test "with reduced motion, the foyer's horse stays in its first place" {
  set_time_limit(120s)
  tab = open_blank_tab()
  tab.set_reduced_motion(true)
  tab.visit("/")
  tab.set_frame_rate(4)
  first = [".front-half", ".back-half"].map(half => place_of(tab, half))
  wait(6s)
  expect [".front-half", ".back-half"].map(half => place_of(tab, half)) == first
}

test "the foyer tells of the notes and of retakes" {
  tab = open_tab("/")
  for words in ["director's notes", "Take it from here", "A retake's stars aren't saved"] {
    expect tab.has_text(css(".lessons"), words)
  }
}

test "the foyer tells of Go" {
  expect open_tab("/").has_text(css(".lessons"), "tap G or the Go button")
}

test "each card of the crib sheet draws the step that it names" {
  tab = open_tab("/")
  for i, routine in Routine.all {
    card = ".crib li:nth-child({i + 1})"
    feet = feet_in(tab, card)
    expect tab.texts(css("{card} b")) == [routine.label]
    expect Routine.all.filter(other => looks_like(feet, other)) == [routine]
  }
}

fn count_shows_in_sight(tab: BrowserTab, width: Int, height: Int) -> Int {
  tab.bounding_boxes(css(".ticket")).count(box => is_in_window(box, width, height))
}

test "Choose a show brings all three into sight, from the replay or the pause screen" {
  set_time_limit(120s)
  (width, height) = each((800, 390), (667, 375), (320, 568), (390, 800))
  tab = start("Matinée", frame_rate: 4)
  tab.resize(width, height)
  tear_the_costume(tab)
  button = tab.bounding_box("Choose a show")
  tab.scroll_by(css("h1"), 0.0, button.y + (button.height - F64(height)) / 2.0)
  expect tab.bounding_box("Choose a show").y < button.y
  tab.tap("Choose a show")
  expect count_shows_in_sight(tab, width, height) == 3

  tab.tap("Play the Gala Night")
  tab.tap("Pause")
  tab.tap("Choose a show")
  expect count_shows_in_sight(tab, width, height) == 3
}

test "in a window of any shape, the way back to the foyer ends with all three shows in sight" {
  set_time_limit(5m)
  tab = start("Matinée", frame_rate: 4)
  tab.store(:local, "scrapbook", `{"best_stars":{"rehearsal":5,"matinee":5,"gala":5}}`)
  for i, (width, height) in window_sizes() {
    tab.resize(width, height)

    // Every few windows it's from the replay, whose last note is at the foot of the page.
    if i % 4 == 0 {
      tear_the_costume(tab)
      tab.focus(css(".notepad li:last-child .again"))
    } else {
      tab.press("p")
    }

    tab.click("Choose a show")
    expect (width, height, count_shows_in_sight(tab, width, height)) == (width, height, 3)
    tab.click("Play the Matinée")
  }
}

test "a first visit opens at the top" {
  set_time_limit(120s)
  tab = open_blank_tab()
  tab.resize(800, 390)
  tab.visit("/")
  expect tab.bounding_box(css(".foyer")).y == 0.0 and count_shows_in_sight(tab, 800, 390) == 0
}
