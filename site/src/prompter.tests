import random
import ./helpers { keys_called_for }
import ./rules/helpers as rule_helpers { Hold, holding }
import ./rules/horse { Horse, Input }
import ./rules/improvising { outlook }
import ./rules/mind { Mind }
import ./rules/performance { Performance }
import ./rules/review { Review }
import ./rules/show { Show }
import ./rules/stage
import ./rules/vector { Vector }

// The player does just what the prompter says, a third of a second late.
fn obedient_rehearsal(seed: Int) -> Review {
  var performance = Performance(:rehearsal, seed)
  while not performance.is_over() {
    advice = prompt(performance.frames[max(performance.frames.size - 21, 0)])
    performance.advance(holding(keys_called_for(advice)))
  }

  Review(performance.frames)
}

test "the prompter's advice is good, even for slow hands" {
  reviews = List.filled_by(10, obedient_rehearsal)
  expect reviews.map(review => review.stitches) == List.filled(10, 10)
  expect reviews.all(review => review.earns(:in_step))
  expect reviews.count(review => review.ending == :bowed) >= 8
}

test "the prompter doesn't have the player tug him into backing over the milk churn" {
  expect obedient_rehearsal(2).crashes == 0
}

test "the prompter doesn't advise a tug that walks the player into the milk churn" {
  horse = Horse(Vector { x: 223.0, y: 376.0 }, -86.0)
  now = Frame { show: :rehearsal, horse, mind: Mind(:gallop, 150), marks_hit: 2 }
  obeyed = held_until_he_gives_in(now, "→")
  expect obeyed.tick == 37 and obeyed.ticks_since_fall(:churn) == 10
  expect not prompt(now).contains("→")
}

// The player gives up after ten seconds.
fn held_until_he_gives_in(start: Frame, key: Str) -> Frame {
  var now = copy start
  for _ in 0..600 {
    now = now.next(holding(keys_called_for(key)), :bow)
    if now.events.any(event => event is :talked_out_of(_)) { break }
  }

  now
}

// He's near a prop and partway through any opening step, and the player may have wandered.
fn tight_spot(edit rng: random.Rng, is_hurried: Bool) -> Frame {
  prop = Show.rehearsal.props()[rng.below(2)]
  place = prop.at + Vector { y: 50.0 + rng.float() * 130.0 }.turned(rng.float() * 360.0)
  var now = Frame {
    show: :rehearsal,
    horse: Horse(stage.kept_within(place, stage.margin), rng.float() * 360.0),
    mind: Mind(improvising.whim(:cancan, edit rng), 150),
    marks_hit: rng.below(4),
  }

  legs = Vector { x: F64(rng.below(3) - 1), y: F64(rng.below(3) - 1) }
  for _ in 0..rng.below(if is_hurried { 36 } else { 126 }) {
    now = now.next(Input { says_go: is_hurried }, :bow)
  }

  for _ in 0..rng.below(25) { now = now.next(Input(legs), :bow) }
  now
}

// After the last mark there's nowhere to go, so no routine is better than another.
fn cost_of(routine: Routine, now: Frame) -> F64 {
  if now.next_mark() is none { return 0.0 }
  outlook(now.horse, routine, now.marks_to_hit(), now.standing_props()).cost
}

test "he advises the best tug that topples nothing, if it's worth making, or else names the step" (
  seed: Int,
) {
  is_hurried = each(false, true)
  var rng = random.new(seed)
  for _ in 0..10 {
    now = tight_spot(edit rng, is_hurried)
    shown = now.mind.routine
    best = Direction.all
      .filter(tug => held_until_he_gives_in(now, key_for(tug)).falls == now.falls)
      .map(tug => (key_for(tug), cost_of(routine.instead_of(shown, tug), now)))
      .min_by(((_, cost)) => cost.to_int_clamped())

    if best is some((key, cost)) and cost_of(shown, now) - cost >= 150.0 {
      expect prompt(now) == "A {shown.label}? Not here! Hold {key} to tug him out of it."
    } else {
      expect prompt(now).contains(": that's a {shown.label}. Get ready")
    }
  }
}

test "the prompter's box has room for any call" (call: Call) {
  expect all_prompts.has(wording(call))
}
