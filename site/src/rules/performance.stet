// A performance is its own recording: the game is always at its latest frame, and keeps all the
// rest.
import random
import ./frame { Frame }
import ./horse { Horse, Input }
import ./improvising
import ./mind { Mind }
import ./routine { Routine }
import ./seam { Seam }
import ./show { Show, entrance, entrance_heading }

pub type Performance { pub readonly frames: List<Frame>, overture: List<Routine>, rng: random.Rng }
  claim @frames.size >= 1 and @frames[0].tick == 0
  claim @frames[0].mind.age == 0 and @frames[0].mind.pulled_for == 0 and @frames[0].seam == Seam()
  claim every tick in 1..@frames.size { frame.may_follow(@frames[tick - 1], @frames[tick]) }
  // Nothing that has been recorded ever changes.
  claim every method {
    @frames.size >= old @frames.size
      and every tick in 0..old @frames.size { identical(@frames[tick], (old @frames)[tick]) }
  }

pub fn Performance.new(show: Show, seed: Int) -> Performance {
  var overture = show.overture()
  mind = Mind(overture.remove(0), show.opening_ticks)
  first = Frame { show, horse: Horse(entrance, entrance_heading), mind }
  Performance { frames: [first], overture, rng: random.new(seed) }
}

// What the player is shown is the frame that was last recorded.
pub fn Performance.now(self) -> read Frame {
  claim identical(result, @frames[@frames.size - 1])

  @frames[@frames.size - 1]
}

pub fn Performance.is_over(self) -> Bool { @now().ending() is not none }

// Plays one tick, unless the show is over.
pub fn Performance.advance(edit self, input: Input) {
  // Every tick is recorded, with the keys that were held.
  claim @frames.size == old @frames.size + (if old @is_over() { 0 } else { 1 })
  claim old @is_over() or identical(@now().input, input)

  if @is_over() { return }
  idea = if @now().mind.is_finished() { @think() } else { @now().mind.routine }
  @frames.push(@now().next(input, idea))
}

fn Performance.think(edit self) -> Routine {
  claim identical(@frames, old @frames)

  now = copy @now()
  if now.next_mark() is none { return :bow }
  if not @overture.is_empty() { return @overture.remove(0) }
  if @rng.chance(now.show.sense) {
    improvising.sensible_idea(now.horse, now.marks_to_hit(), now.standing_props())
  } else {
    improvising.whim(now.mind.routine, edit @rng)
  }
}
