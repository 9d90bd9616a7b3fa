// A performance is its own recording: the game is always at its latest frame, and keeps all the
// rest.
import random
import ./frame { Frame }
import ./horse { Horse, Input }
import ./improvising
import ./mind { Mind }
import ./routine { Routine }
import ./seam { Seam }
import ./show { Show, entrance, entrance_heading }

// Where his next ideas will come from.
type Imagination { overture: List<Routine>, rng: random.Rng }

pub type Performance {
  pub readonly frames: List<Frame>,
  // There's one for each frame, so that a retake can pick up his train of thought.
  imaginations: List<Imagination>,
  // The tick that it was taken again from, if it's a retake.
  pub readonly retaken_at: Int? = none,
}
  claim @imaginations.size == @frames.size
  claim @frames.size >= 1 and @frames[0].tick == 0
  claim @frames[0].mind.age == 0 and @frames[0].mind.pulled_for == 0 and @frames[0].seam == Seam()
  claim every tick in 1..@frames.size { frame.may_follow(@frames[tick - 1], @frames[tick]) }
  // Nothing that has been recorded ever changes.
  claim every method {
    @frames.size >= old @frames.size
      and every tick in 0..old @frames.size { identical(@frames[tick], (old @frames)[tick]) }
  }

pub fn Performance.new(show: Show, seed: Int) -> Performance {
  var overture = show.overture()
  mind = Mind(overture.remove(0), show.opening_ticks)
  first = Frame { show, horse: Horse(entrance, entrance_heading), mind }
  Performance { frames: [first], imaginations: [Imagination { overture, rng: random.new(seed) }] }
}

// What the player is shown is the frame that was last recorded.
pub fn Performance.now(self) -> read Frame {
  claim identical(result, @frames[@frames.size - 1])

  @frames[@frames.size - 1]
}

pub fn Performance.is_over(self) -> Bool { @now().ending() is not none }

// Plays one tick, unless the show is over.
pub fn Performance.advance(edit self, input: Input) {
  // Every tick is recorded, with the keys that were held.
  claim @frames.size == old @frames.size + (if old @is_over() { 0 } else { 1 })
  claim old @is_over() or identical(@now().input, input)

  if @is_over() { return }
  (later, imagination) = play(@now(), @imaginations[@frames.size - 1], input)
  @frames.push(later)
  @imaginations.push(imagination)
}

// The performance as it stood at this tick, ready to go on from there.
pub fn Performance.retake(self, tick: Int) -> Performance {
  require 0 <= tick < @frames.size

  Performance { frames: @frames[..=tick], imaginations: @imaginations[..=tick], retaken_at: tick }
}

// A tick depends on nothing but the one before it, and the keys.
fn play(now: Frame, take imagination: Imagination, input: Input) -> (Frame, Imagination) {
  idea = if now.mind.is_finished() { imagination.think(now) } else { now.mind.routine }
  (now.next(input, idea), imagination)
}

fn Imagination.think(edit self, now: Frame) -> Routine {
  if now.next_mark() is none { return :bow }
  if not @overture.is_empty() { return @overture.remove(0) }
  if @rng.chance(now.show.sense) {
    improvising.sensible_idea(now.horse, now.marks_to_hit(), now.standing_props())
  } else {
    improvising.whim(now.mind.routine, edit @rng)
  }
}
