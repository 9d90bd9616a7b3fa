// Performances that several tests share.
import random
import ./horse { Input }
import ./performance { Performance }
import ./show { Show }
import ./understudy
import ./vector { Vector }

// A whole show, by a back half that keeps breaking off to hold any keys at all for up to 3 seconds.
// A hasty one also taps Go at any moment, about once a second.
pub fn ragged_performance(show: Show, seed: Int, is_hasty: Bool = false) -> Performance {
  var performance = Performance(show, seed), rng = random.new(seed)
  while not performance.is_over() {
    for _ in 0..rng.below(200) {
      input = understudy.input_for(performance.now())
      performance.advance(Input { ..input, says_go: is_hasty and rng.below(60) == 0 })
    }

    legs = Vector { x: F64(rng.below(3) - 1), y: F64(rng.below(3) - 1) }
    input = Input(legs, is_kicking: rng.chance(0.2))
    for _ in 0..rng.below(180) {
      performance.advance(Input { ..input, says_go: is_hasty and rng.below(60) == 0 })
    }
  }

  performance
}

// A key that's down from one tick to another, and counts in both.
pub data Hold { key: Text, from: Int = 1, to: Int = 1_000_000 }

// Plays on to the end, with these arrow keys and Space, and a tap of Go at each of these ticks.
pub fn played_out(take performance: Performance, holds: [Hold], taps: [Int] = []) -> Performance {
  while not performance.is_over() {
    tick = performance.now().tick + 1
    keys = holds.filter(hold => hold.from <= tick <= hold.to).map(hold => hold.key)
    legs = Vector { x: axis(keys, "←", "→"), y: axis(keys, "↓", "↑") }
    input = Input(legs, is_kicking: keys.has("Space"))
    performance.advance(Input { ..input, says_go: taps.has(tick) })
  }

  performance
}

fn axis(keys: [Text], negative: Str, positive: Str) -> F64 {
  F64(keys.count(key => key == positive) - keys.count(key => key == negative))
}
