// The game's promises, as a player would put them. Each is proved for every tick of every
// performance, whatever keys are held. The numbers are written out on purpose, so that changing a
// constant elsewhere can't quietly weaken a promise.
import ./frame { Frame }
import ./horse { Horse, Input, leans_away }
import ./performance { Performance, same_keys_same_show }
import ./routine { Routine }

// Whenever he's dancing a routine, he has first shown its opening step for a whole second, and has
// kept to that routine since.
pub proof fn shows_the_opening_step_first(performance: Performance, tick: Int) {
  spec frames = performance.frames

  require 0 <= tick < frames.size and frames[tick].mind.is_committed()

  spec start = tick - frames[tick].mind.age
  claim 0 <= start and start + 60 <= tick
  claim every earlier in start..start + 60 { not frames[earlier].mind.is_committed() }
  claim every earlier in start..tick { frames[earlier].mind.routine == frames[tick].mind.routine }

  age_is_honest(performance, tick)
}

// An opening step never takes him anywhere, so he can't move off without having shown one.
pub proof fn stands_still_until_committed(performance: Performance, tick: Int) {
  spec frames = performance.frames

  require 1 <= tick < frames.size and not frames[tick].mind.is_committed()

  claim identical(frames[tick].horse.front, frames[tick - 1].horse.front)
  claim identical(frames[tick].horse.heading, frames[tick - 1].horse.heading)
}

// If he drops a routine before he has danced its two seconds, he has just been pulled by 32 cm for
// a fifth of a second. For as much of that time as he was dancing, the pull was 58 cm, and the
// strain warning was on.
pub proof fn changes_his_mind_only_under_pull(performance: Performance, tick: Int) {
  spec frames = performance.frames

  require 1 <= tick < frames.size
  require frames[tick - 1].mind.age + 1 < frames[tick - 1].mind.commits_at + 120
  require frames[tick].mind.routine != frames[tick - 1].mind.routine or frames[tick].mind.age == 0

  claim tick >= 12
  claim every earlier in tick - 11..=tick { frames[earlier].pull.force >= 32 }
  claim every earlier in tick - 12..tick {
    if frames[earlier].mind.is_committed() {
      frames[earlier + 1].pull.force >= 58 and frames[earlier].seam.is_warning()
    }
  }

  pull_count_is_honest(performance, tick - 1)
}

// Once he has given in, he doesn't again for as long as the player keeps pulling, and holds any one
// of the keys that were down at the time.
pub proof fn gives_in_once_to_one_hold(performance: Performance, start: Int, tick: Int, key: Text) {
  require 1 <= start < tick < performance.frames.size
  require gives_in_at(performance, start) and keeps_pulling(performance, start, tick, key)

  claim not gives_in_at(performance, tick)

  key_stays_spent(performance, start, tick - 1, key)
}

// He drops a routine at this tick, before he has danced its two seconds.
pub spec fn gives_in_at(performance: Performance, tick: Int) -> Bool {
  require 1 <= tick < performance.frames.size

  (was, now) = (performance.frames[tick - 1].mind, performance.frames[tick].mind)
  was.age + 1 < was.commits_at + 120 and (now.routine != was.routine or now.age == 0)
}

pub spec fn keeps_pulling(performance: Performance, start: Int, end: Int, key: Text) -> Bool {
  require 0 <= start and end < performance.frames.size

  every tick in start..=end {
    performance.frames[tick].input.keys.has(key) and performance.frames[tick].pull.force > 0
  }
}

proof fn key_stays_spent(performance: Performance, start: Int, tick: Int, key: Text) {
  require 1 <= start <= tick < performance.frames.size
  require gives_in_at(performance, start) and keeps_pulling(performance, start, tick, key)

  claim performance.frames[tick].mind.spent_keys.has(key)

  if tick > start { key_stays_spent(performance, start, tick - 1, key) }
}

// A pull needs cloth to pull on, is never more than that cloth's stretch, and needs a key that
// takes the player further from their place. So being dragged is never a pull, and nor is catching
// up.
pub proof fn feels_only_a_real_pull(performance: Performance, tick: Int) {
  spec frames = performance.frames

  require 1 <= tick < frames.size and frames[tick].pull.force != 0

  claim frames[tick - 1].seam.stitches > 0
  claim 0 < frames[tick].pull.force <= frames[tick - 1].horse.strain()
  claim leans_away(frames[tick - 1].horse.offset(), frames[tick].input.legs)
}

// No stitch goes, the last included, unless the warning has just shown for three quarters of a
// second. The costume starts whole, so that's the only way for it to split.
pub proof fn tears_only_after_the_warning(performance: Performance, tick: Int) {
  spec frames = performance.frames

  require 1 <= tick < frames.size
  require frames[tick].seam.stitches != frames[tick - 1].seam.stitches
    or frames[tick].seam.is_split() != frames[tick - 1].seam.is_split()

  claim not frames[0].seam.is_split() and tick > 45
  claim every earlier in tick - 45..tick { frames[earlier].seam.is_warning() }

  warning_count_is_honest(performance, tick - 1)
}

// While the costume holds, the warning is on just when the recorded positions stretch it by 58 cm.
pub proof fn warns_just_when_stretched(performance: Performance, tick: Int) {
  require 1 <= tick < performance.frames.size

  spec now = performance.frames[tick]

  require now.seam.stitches > 0 and are_within_20_meters(now.horse)

  claim if stretch_squared(now.horse) >= 58.01 * 58.01 { now.seam.is_warning() }
  claim if stretch_squared(now.horse) <= 57.99 * 57.99 { not now.seam.is_warning() }

  strain_is_honest(now.horse)
}

// A stretch is measured from the player's place, a meter behind him, and bunched cloth doesn't
// count.
pub spec fn stretch_squared(pair: Horse) -> F64 {
  place = pair.relative(pair.hind)
  behind = max(-place.y - 100.0, 0.0)
  place.x * place.x + behind * behind
}

// The whole stage is smaller than this. It has to be said because the prover can't follow a sine.
pub spec fn are_within_20_meters(pair: Horse) -> Bool {
  place = pair.relative(pair.hind)
  place.x.abs() <= 2000.0 and place.y.abs() <= 2000.0
}

proof fn strain_is_honest(pair: Horse) {
  require are_within_20_meters(pair)

  claim if stretch_squared(pair) >= 58.01 * 58.01 { pair.strain() >= 58 }
  claim if stretch_squared(pair) <= 57.99 * 57.99 { pair.strain() < 58 }
}

// A recording is of one show, and skips and repeats no tick, so a time in a replay is the time at
// which that frame was played.
pub proof fn records_each_tick_in_its_place(performance: Performance, tick: Int) {
  spec frames = performance.frames

  require 0 <= tick < frames.size

  claim frames[tick].tick == tick and frames[tick].show == frames[0].show

  if tick > 0 { records_each_tick_in_its_place(performance, tick - 1) }
}

// A retake never changes the past. Up to its start, its frames are the original's, and so are the
// rest for as long as the same keys are held. If they're held to the end, it ends with the
// original.
pub proof fn retake_repeats_the_original(
  original: Performance,
  retake: Performance,
  start: Int,
  tick: Int,
) {
  require 0 <= start < original.frames.size and retake.continues(original.retake(start))
  require 0 <= tick < min(original.frames.size, retake.frames.size)
  require every later in start + 1..=tick {
    identical(retake.frames[later].input, original.frames[later].input)
  }

  claim identical(retake.frames[tick], original.frames[tick])
  claim if original.is_over() and tick == original.frames.size - 1 {
    retake.is_over() and retake.frames.size == original.frames.size
  }

  if tick >= start { same_keys_same_show(original, retake, start, tick) }
}

// He's dancing just when the show's usual wait is over, or when he has been told to go in this very
// step and has shown it for a second. So no press is kept from one routine for another.
pub proof fn waits_until_told_to_go(performance: Performance, tick: Int) {
  spec frames = performance.frames

  require 0 <= tick < frames.size

  spec age = frames[tick].mind.age
  claim frames[tick].mind.is_committed()
    == (age >= frames[tick].show.opening_ticks or (age >= 60 and is_told_to_go(performance, tick)))

  wait_is_honest(performance, tick)
}

// Go has been pressed since this routine's first tick, with the costume still whole.
pub spec fn is_told_to_go(performance: Performance, tick: Int) -> Bool {
  require 0 <= tick < performance.frames.size

  frames = performance.frames
  any press in 1..=tick {
    press > tick - frames[tick].mind.age
      and frames[press].input.says_go
      and frames[press - 1].seam.stitches > 0
  }
}

// Hurried or not, he dances the routine that he was showing for exactly two seconds, unless he
// gives in to a tug.
pub proof fn dances_what_he_showed_in_full(performance: Performance, start: Int, tick: Int) {
  spec frames = performance.frames

  require 1 <= start <= tick < frames.size and tick <= start + 120
  require not frames[start - 1].mind.is_committed() and frames[start].mind.is_committed()
  require every later in start + 1..=tick { not gives_in_at(performance, later) }

  spec now = frames[tick].mind
  claim if tick < start + 120 {
    now.is_committed() and now.routine == frames[start - 1].mind.routine
  } else {
    now.age == 0
  }

  // The induction needs to know how far through the dance he is.
  claim if tick < start + 120 { now.age == now.commits_at + tick - start }

  if tick > start { dances_what_he_showed_in_full(performance, start, tick - 1) }
}

// A press of Go makes no difference to that tick's pull, the hind legs' stride or his choice of
// routine. While he's dancing, or after a split, it makes no difference at all.
pub proof fn go_only_hurries(now: Frame, input: Input, idea: Routine) {
  claim if now.next(Input { ..input, says_go: true }, idea) returns told
      and now.next(Input { ..input, says_go: false }, idea) returns untold {
    is_ignored = now.mind.is_committed() or now.seam.is_split()
    told.pull == untold.pull
      and identical(told.horse.hind_velocity, untold.horse.hind_velocity)
      and told.mind.routine == untold.mind.routine
      and told.mind.age == untold.mind.age
      and (not is_ignored or identical(told.mind, untold.mind))
  }
}

// Each of these shows, by induction, that a counter tells the truth about the frames before it.

proof fn age_is_honest(performance: Performance, tick: Int) {
  spec frames = performance.frames

  require 0 <= tick < frames.size

  spec start = tick - frames[tick].mind.age
  claim start >= 0
  claim every earlier in start..=tick {
    frames[earlier].mind.age == earlier - start
      and frames[earlier].mind.routine == frames[tick].mind.routine
  }

  if tick > 0 { age_is_honest(performance, tick - 1) }
}

proof fn wait_is_honest(performance: Performance, tick: Int) {
  spec frames = performance.frames

  require 0 <= tick < frames.size

  spec now = frames[tick].mind
  claim now.opening_ticks == frames[tick].show.opening_ticks and now.commits_at <= now.opening_ticks
  claim if is_told_to_go(performance, tick) {
    now.commits_at <= max(now.age, 60)
  } else {
    now.commits_at == now.opening_ticks
  }

  if tick > 0 { wait_is_honest(performance, tick - 1) }
}

proof fn pull_count_is_honest(performance: Performance, tick: Int) {
  spec frames = performance.frames

  require 0 <= tick < frames.size

  spec start = tick + 1 - frames[tick].mind.pulled_for
  claim start >= 1
  claim every earlier in start..=tick {
    frames[earlier].pull.force >= (if frames[earlier - 1].mind.is_committed() { 58 } else { 32 })
  }

  if tick > 0 { pull_count_is_honest(performance, tick - 1) }
}

proof fn warning_count_is_honest(performance: Performance, tick: Int) {
  spec frames = performance.frames

  require 0 <= tick < frames.size

  spec start = tick + 1 - frames[tick].seam.warned_for
  claim start >= 1
  claim every earlier in start..=tick { frames[earlier].seam.is_warning() }

  if tick > 0 { warning_count_is_honest(performance, tick - 1) }
}
