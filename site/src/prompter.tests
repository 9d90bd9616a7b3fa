import ./rules/horse { Horse, Input }
import ./rules/mind { Mind }
import ./rules/performance { Performance }
import ./rules/review { Review }
import ./rules/vector { Vector }

fn obeying(advice: Str) -> Input {
  if advice.contains("Get ready") and not advice.contains("early") { return Input {} }
  Input(
    Vector {
      x: named(advice, "→") - named(advice, "←"),
      y: named(advice, "↑") - named(advice, "↓"),
    },
    is_kicking: advice.contains("Space"),
  )
}

fn named(advice: Str, key: Str) -> F64 {
  if advice.contains(key) { 1.0 } else { 0.0 }
}

// The player does just what the prompter says, a third of a second late.
fn obedient_rehearsal(seed: Int) -> Review {
  var performance = Performance(:rehearsal, seed)
  while not performance.is_over() {
    advice = prompt(performance.frames[max(performance.frames.size - 21, 0)])
    performance.advance(obeying(advice))
  }

  Review(performance.frames)
}

test "the prompter's advice is good, even for slow hands" {
  reviews = List.filled_by(10, obedient_rehearsal)
  expect reviews.map(review => review.stitches) == List.filled(10, 10)
  expect reviews.all(review => review.earns(:in_step))
  expect reviews.count(review => review.ending == :bowed) >= 8
}

test "the prompter doesn't have the player tug him into backing over the milk churn" {
  expect obedient_rehearsal(2).crashes == 0
}

test "the prompter doesn't advise a tug that walks the player into the milk churn" {
  horse = Horse(Vector { x: 223.0, y: 376.0 }, -86.0)
  now = Frame { show: :rehearsal, horse, mind: Mind(:gallop, 150), marks_hit: 2 }
  obeyed = held_until_he_gives_in(now, "→")
  expect obeyed.tick == 37 and obeyed.ticks_since_fall(:churn) == 10
  expect not prompt(now).contains("→")
}

// The player gives up after ten seconds.
fn held_until_he_gives_in(start: Frame, key: Str) -> Frame {
  var now = copy start
  for _ in 0..600 {
    now = now.next(obeying(key), :bow)
    if now.events.any(event => event is :talked_out_of(_)) { break }
  }

  now
}
