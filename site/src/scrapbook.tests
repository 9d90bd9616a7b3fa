// Which stars are saved, and that they stay saved.
import test_tabs { BrowserTab, becomes_true, css, open_blank_tab, wait }
import ./helpers {
  feet_in, hold_only, is_curtain_falling, keys_called_for, prompt_box, retake_note, retake_sign,
  says_retake, stage_matches, start, tear_the_costume, wait_between, wait_for_the_replay,
}
import ./rules/helpers as rule_helpers { Key }
import ./rules/horse { Input }
import ./rules/routine { Routine, dance_ticks }
import ./rules/understudy
import ./telltales { looks_like }

with test_tabs

// Holds whichever keys the prompter names, until the curtain starts to fall.
fn obey_the_prompter(tab: BrowserTab) {
  var held = List<Key>()
  while not is_curtain_falling(tab) {
    hold_only(tab, keys_called_for(prompt_box(tab)), edit held)
    wait(250ms)
  }
}

test "a player who obeys the prompter gets roses, and the stars outlast a reload" {
  set_time_limit(120s)
  tab = start("Dress Rehearsal", frame_rate: 8)
  obey_the_prompter(tab)
  wait(1s)
  expect tab.has_text(css(".story"), "found 4 of its 4 marks")
  expect tab.is_visible("★ Hit them all, and bow")
    and tab.is_visible("★ Dance 3 in 4 routines in step")
  stars = tab.texts(css(".stars"))

  expect tab.count(css(".rose")) == 0
  tab.type("Place in the replay", tab.attribute("Place in the replay", "max") else "")
  expect tab.count(css(".rose")) == 14 and tab.is_visible("A splendid bow")

  tab.reload()
  expect tab.texts(css(".ticket:first-child .stars")) == stars
}

test "a pause after the bow doesn't cost the player their stars" {
  set_time_limit(120s)
  tab = start("Dress Rehearsal", frame_rate: 8)
  obey_the_prompter(tab)
  tab.press("escape")
  tab.click("Choose a show")
  expect tab.texts(css(".ticket .stars")).any(stars => stars.starts_with("★★★★"))
}

test "a bad night doesn't replace a better review" {
  tab = start("Dress Rehearsal", frame_rate: 4)
  tab.store(:local, "scrapbook", `{"best_stars":{"rehearsal":3}}`)
  tear_the_costume(tab)
  tab.click("Choose a show")
  expect tab.texts(css(".ticket .stars")) == ["★★★☆☆"]
}

test "saved stars that can't be read count as none, and the next show's are saved" {
  tab = open_blank_tab()
  tab.store(:local, "scrapbook", "not stars")
  tab.visit("/")
  tab.set_frame_rate(4)
  expect tab.texts(css(".ticket b")) == ["Dress Rehearsal", "Matinée", "Gala Night"]
  expect tab.count(css(".ticket .stars")) == 0

  tab.press("m")
  tab.click("Play the Matinée")
  tear_the_costume(tab)
  tab.click("Choose a show")
  expect tab.count(css(".ticket .stars")) == 1
  expect tab.texts(css(".ticket:nth-child(2) .stars")) == ["☆☆☆☆☆"]
}

test "once the curtain starts to fall, the show's stars are kept however the player leaves" {
  tab = start("Gala Night", frame_rate: 4)
  tab.key_down("left")
  expect becomes_true(30s, () => is_curtain_falling(tab))
  wait(each(0s, 500ms))
  match each("reload", "away", "Start over", "Choose a show", "On with the show") {
    "reload" => {}
    "away" => {
      tab.hide()
      tab.show()
    }
    button => {
      tab.press("p")
      tab.click(button)
    }
  }

  tab.reload()
  expect tab.texts(css(".ticket:last-child .stars")) == ["☆☆☆☆☆"]
}

// Plays a show from its first tick, with the keys that the understudy would hold. It can't know the
// page's seed, so it reads each new idea from his shoes, as a player does.
fn play_well(tab: BrowserTab, show: Show) {
  var mirror = copy Performance(show, 0).now(), held = List<Key>()
  while mirror.ending() is none {
    is_ending = mirror.mind.age + 6 >= mirror.mind.opening_ticks + dance_ticks
    (input, ticks) = if is_ending { (Input {}, 18) } else { (understudy.input_for(mirror), 6) }
    hold_only(tab, keys_in(input), edit held)
    wait_between(0, ticks)

    idea = if is_ending { step_shown(tab) } else { mirror.mind.routine }
    for _ in 0..ticks {
      if mirror.ending() is none { mirror = mirror.next(input, idea) }
    }
  }

  expect stage_matches(tab, mirror)
}

fn keys_in(input: Input) -> List<Key> {
  var keys = input.keys.map(
    code => Key.from_name(code["Arrow".size..].lower_ascii()) else panic("it isn't an arrow key")
  )
  if input.is_kicking { keys.push(:space) }
  keys
}

fn step_shown(tab: BrowserTab) -> Routine {
  feet = feet_in(tab, ".partner")
  Routine.all.first_where(routine => looks_like(feet, routine)) else panic("he shows no step")
}

fn five_star_retake() -> BrowserTab {
  tab = start("Matinée", frame_rate: 10)
  tear_the_costume(tab)
  retake_note(tab, 1)
  wait(2s)
  play_well(tab, :matinee)
  tab
}

test "a retake's five stars are shown, and not saved however it's left" {
  set_time_limit(120s)
  tab = five_star_retake()
  match each(
    "review",
    "reload",
    "Take it again",
    "Back to the notes",
    "Start over",
    "Choose a show",
  ) {
    "review" => {
      wait_for_the_replay(tab)
      expect tab.texts(css(".stars")) == ["★★★★★"] and says_retake(tab)
      tab.click("Choose a show")
      expect tab.texts(css(".ticket:nth-child(2) .stars")) == ["☆☆☆☆☆"]
    }
    "reload" => {}
    button => {
      tab.press("p")
      tab.click(button)
      wait(2s)
    }
  }

  tab.reload()
  expect tab.texts(css(".ticket:nth-child(2) .stars")) == ["☆☆☆☆☆"]
}

test "after a retake, a fresh show's stars count" {
  set_time_limit(120s)
  tab = start("Matinée", frame_rate: 10)
  tear_the_costume(tab)
  retake_note(tab, 1)
  if each(true, false) {
    tear_the_costume(tab)
    tab.click("Go on again")
  } else {
    tab.press("p")
    tab.click("Start over")
  }

  expect retake_sign(tab) == [] and tab.count(css(".curtain")) == 1
  wait(1s)
  play_well(tab, :matinee)
  wait_for_the_replay(tab)
  stars = tab.texts(css(".stars"))
  expect stars[0].starts_with("★★★") and not says_retake(tab)
  tab.reload()
  expect tab.texts(css(".ticket:nth-child(2) .stars")) == stars
}
