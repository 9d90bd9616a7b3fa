// Keys and performances that several tests share.
import random
import ./horse { Input }
import ./performance { Performance }
import ./show { Show }
import ./understudy
import ./vector { Vector }

pub fn understudy_performance(show: Show, seed: Int) -> Performance {
  var performance = Performance(show, seed)
  while not performance.is_over() {
    input = understudy.input_for(performance.now())
    performance.advance(input)
  }

  performance
}

// A whole show, by a back half that keeps breaking off to hold any keys at all for up to 3 seconds.
// A hasty one also taps Go at any moment, about once a second.
pub fn ragged_performance(show: Show, seed: Int, is_hasty: Bool = false) -> Performance {
  var performance = Performance(show, seed), rng = random.new(seed)
  while not performance.is_over() {
    for _ in 0..rng.below(200) {
      input = understudy.input_for(performance.now())
      performance.advance(Input { ..input, says_go: is_hasty and rng.below(60) == 0 })
    }

    legs = Vector { x: F64(rng.below(3) - 1), y: F64(rng.below(3) - 1) }
    input = Input(legs, is_kicking: rng.chance(0.2))
    for _ in 0..rng.below(180) {
      performance.advance(Input { ..input, says_go: is_hasty and rng.below(60) == 0 })
    }
  }

  performance
}

// Each has the name that a test's tab knows it by.
pub type Key = up | left | down | right | s | d | space

// What the game should make of these keys. It shares nothing with controls.stet, which it checks.
pub fn holding(keys: [Key]) -> Input {
  Input {
    legs: Vector {
      x: push(keys, [:right, :d]) - push(keys, [:left]),
      y: push(keys, [:up]) - push(keys, [:down, :s]),
    },
    keys: keys.filter(key => key != :space).map(key => "{key.name}"),
    is_kicking: keys.has(:space),
  }
}

// Two keys for one direction push no harder than one.
fn push(held: [Key], keys: [Key]) -> F64 {
  if keys.any(key => held.has(key)) { 1.0 } else { 0.0 }
}

// A key that's down from one tick to another, and counts in both.
pub data Hold { key: Key, from: Int = 1, to: Int = 1_000_000 }

// Plays on to the end, with these keys, and a tap of Go at each of these ticks.
pub fn played_out(take performance: Performance, holds: [Hold], taps: [Int] = []) -> Performance {
  while not performance.is_over() {
    tick = performance.now().tick + 1
    keys = holds.filter(hold => hold.from <= tick <= hold.to).map(hold => hold.key)
    performance.advance(Input { ..holding(keys), says_go: taps.has(tick) })
  }

  performance
}
