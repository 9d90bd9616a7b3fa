// A performance is its own recording: the game is always at its latest frame, and keeps all the
// rest.
import random
import ./frame { Frame }
import ./horse { Horse, Input }
import ./improvising
import ./mind { Mind }
import ./routine { Routine }
import ./seam { Seam }
import ./show { Show, entrance, entrance_heading }

// Where his next ideas will come from.
type Imagination { overture: List<Routine>, rng: random.Rng }

pub type Performance {
  pub readonly frames: List<Frame>,
  // There's one for each frame, so that a retake can pick up his train of thought.
  imaginations: List<Imagination>,
  // The tick that it was taken again from, if it's a retake.
  pub readonly retaken_at: Int? = none,
}
  claim @imaginations.size == @frames.size
  claim @frames.size >= 1 and @frames[0].tick == 0
  claim @frames[0].mind.age == 0 and @frames[0].mind.pulled_for == 0 and @frames[0].seam == Seam()
  claim @frames[0].mind.opening_ticks == @frames[0].show.opening_ticks
  claim @frames[0].mind.commits_at == @frames[0].show.opening_ticks
  claim every tick in 1..@frames.size { frame.may_follow(@frames[tick - 1], @frames[tick]) }
  // Each tick was played from the one before it and the keys alone, and none after the show's end.
  claim every tick in 1..@frames.size {
    was = @frames[tick - 1]
    played = play(was, @imaginations[tick - 1], @frames[tick].input)
    was.ending() is none
      and identical(@frames[tick], played.0)
      and identical(@imaginations[tick], played.1)
  }
  // It's only ever played on, so nothing that has been recorded ever changes.
  claim every method { @continues(old self) }

pub fn Performance.new(show: Show, seed: Int) -> Performance {
  claim result.retaken_at is none

  var overture = show.overture()
  mind = Mind(overture.remove(0), show.opening_ticks)
  first = Frame { show, horse: Horse(entrance, entrance_heading), mind }
  Performance { frames: [first], imaginations: [Imagination { overture, rng: random.new(seed) }] }
}

// What the player is shown is the frame that was last recorded.
pub fn Performance.now(self) -> read Frame {
  claim identical(result, @frames[@frames.size - 1])

  @frames[@frames.size - 1]
}

pub fn Performance.is_over(self) -> Bool { @now().ending() is not none }

// Plays one tick, unless the show is over.
pub fn Performance.advance(edit self, input: Input) {
  // Every tick is recorded, with the keys that were held.
  claim @frames.size == old @frames.size + (if old @is_over() { 0 } else { 1 })
  claim old @is_over() or identical(@now().input, input)

  if @is_over() { return }
  (later, imagination) = play(@now(), @imaginations[@frames.size - 1], input)
  @frames.push(later)
  @imaginations.push(imagination)
}

// The performance as it stood at this tick, ready to go on from there.
pub fn Performance.retake(self, tick: Int) -> Performance {
  require 0 <= tick < @frames.size
  claim identical(result.frames, @frames[..=tick]) and result.retaken_at == tick

  Performance { frames: @frames[..=tick], imaginations: @imaginations[..=tick], retaken_at: tick }
}

// It's the earlier one, played on for any number of ticks. So a retake never turns into an ordinary
// show.
pub spec fn Performance.continues(self, earlier: Performance) -> Bool {
  @retaken_at == earlier.retaken_at
    and @frames.size >= earlier.frames.size
    and every tick in 0..earlier.frames.size {
      identical(@frames[tick], earlier.frames[tick])
        and identical(@imaginations[tick], earlier.imaginations[tick])
    }
}

// This is the induction behind a promise. It's here since only this file can see his imagination.
pub proof fn same_keys_same_show(
  original: Performance,
  retake: Performance,
  start: Int,
  tick: Int,
) {
  require 0 <= start < original.frames.size and retake.continues(original.retake(start))
  require start <= tick < min(original.frames.size, retake.frames.size)
  require every later in start + 1..=tick {
    identical(retake.frames[later].input, original.frames[later].input)
  }

  claim identical(retake.frames[tick], original.frames[tick])
  claim identical(retake.imaginations[tick], original.imaginations[tick])

  if tick > start { same_keys_same_show(original, retake, start, tick - 1) }
}

// A tick depends on nothing but the one before it, and the keys.
fn play(now: Frame, take imagination: Imagination, input: Input) -> (Frame, Imagination) {
  idea = if now.mind.is_finished() { imagination.think(now) } else { now.mind.routine }
  (now.next(input, idea), imagination)
}

fn Imagination.think(edit self, now: Frame) -> Routine {
  if now.next_mark() is none { return :bow }
  if not @overture.is_empty() { return @overture.remove(0) }
  if @rng.chance(now.show.sense) {
    improvising.sensible_idea(now.horse, now.marks_to_hit(), now.standing_props())
  } else {
    improvising.whim(now.mind.routine, edit @rng)
  }
}
