import random
import ./helpers { Hold, Key, holding, played_out, ragged_performance }
import ./notes { Note, notes_on }
import ./understudy
import ./vector { Vector }

const left = Vector { x: -1.0 }
const right = Vector { x: 1.0 }
const back = Vector { y: -1.0 }

// Holds each direction for its ticks from the start of the rehearsal, and gives the tick of each
// change of mind, with what he changed to.
fn changes_of_mind(holds: [(Vector, Int)]) -> List<(Int, Routine)> {
  var performance = Performance(:rehearsal, 0)
  for (legs, ticks) in holds {
    for _ in 0..ticks { performance.advance(Input(legs)) }
  }

  performance.frames.filter(gives_in).map(now => (now.tick, now.mind.routine))
}

fn gives_in(now: Frame) -> Bool { now.events.any(event => event is :talked_out_of(_)) }

test "a second tug counts though the fingers overlap" {
  changes = changes_of_mind([(back, 45), (back + right, 3), (right, 51)])
  expect changes.map(change => change.1) == [:reverse_trot, :wheel_right]
  expect changes[0].0 == 37 and changes[1].0 < 100
}

test "letting go of half of a diagonal doesn't start a new tug" {
  expect changes_of_mind([(back + right, 45), (back, 100)]) == [(37, :wheel_right)]
}

test "one key changes his mind once, however long it's held" {
  expect changes_of_mind([(left, 140)]) == [(37, :wheel_left)]
}

// Two of these do the same thing, and some pairs cancel out.
const rolled_keys: List<Key> = [:up, :left, :down, :right, :d]

// A whole show, by a player who presses or lets go of one key at a time, so that most overlap.
fn rolling_performance(show: Show, seed: Int) -> Performance {
  var performance = Performance(show, seed), rng = random.new(seed), held = List<Key>()
  while not performance.is_over() {
    if rng.below(3) < held.size {
      _ = held.remove(rng.below(held.size))
    } else {
      free = rolled_keys.filter(key => not held.has(key))
      held.push(free[rng.below(free.size)])
    }

    for _ in 0..=rng.below(45) { performance.advance(holding(held)) }
  }

  performance
}

// Whether the player has pulled through all of these frames, with some one key down throughout.
fn is_one_tug(frames: [Frame]) -> Bool {
  frames.all(now => now.pull.force > 0)
    and frames[0].input.keys.any(key => frames.all(now => now.input.keys.has(key)))
}

test "he gives in just when a fresh tug has been firm for 12 ticks" (show: Show, seed: Int) {
  frames = rolling_performance(show, seed).frames
  var gave_in_at: Int? = none, firm_for = 0
  for tick in 1..frames.size {
    (was, pull) = (frames[tick - 1].mind, frames[tick].pull)
    is_spent = gave_in_at is some(start) and is_one_tug(frames[start..=tick])
    is_firm = pull.force >= (if was.is_committed() { 58 } else { 32 })
    argues = routine.instead_of(was.routine, pull.direction) != was.routine
    firm_for = if is_firm and argues and not is_spent and not was.is_finished() {
      firm_for + 1
    } else {
      0
    }

    expect gives_in(frames[tick]) == (firm_for == 12)
    if firm_for == 12 {
      gave_in_at = tick
      firm_for = 0
    }
  }
}

// Plays on to the end, with the keys that were held in an earlier performance.
fn as_before(take performance: Performance, earlier: Performance) -> Performance {
  for now in earlier.frames[performance.frames.size..] { performance.advance(now.input) }
  performance
}

test "with the same keys, a retake is the same show, and so is a retake of that" (
  show: Show,
  seed: Int,
  picks: (u8, u8),
) {
  original = ragged_performance(show, seed, is_hasty: each(false, true))
  notes = notes_on(original.frames)
  var latest = copy original
  for pick in [picks.0, picks.1] {
    tick = notes[Int(pick) % notes.size].tick
    retake = latest.retake(tick)
    expect retake.frames == original.frames[..=tick]

    latest = as_before(retake, original)
    expect latest.frames == original.frames and latest.is_over() and latest.retaken_at == tick
  }
}

test "a retake of the rehearsal's cancan begins under strain, just as it was" {
  original = played_out(Performance(:rehearsal, 0), [])
  retake = original.retake(270)
  now = retake.now()
  expect (now.tick, now.marks_hit, now.seam.stitches, now.seam.warned_for) == (270, 1, 10, 44)

  frames = played_out(retake, []).frames
  expect frames.find_where(moment => moment.seam.stitches == 9) == 272
  expect frames == original.frames
}

test "a fumbled gallop can be put right, and the cancan before it stays as it was" {
  holds = [Hold { key: :space, to: 194 }, Hold { key: :up, from: 290, to: 389 }]
  original = played_out(Performance(:gala, 0), holds)
  retake = played_out(original.retake(195), [Hold { key: :up, from: 270, to: 389 }])
  expect retake.frames[..=195] == original.frames[..=195]
  expect notes_on(retake.frames)[..2] == [
    Note { tick: 0, routine: :cancan, outcome: :danced(100) },
    Note { tick: 195, routine: :gallop, outcome: :danced(100) },
  ]
}

// A sum that changes if any tick has another routine, event, score or centimeter of stretch.
fn fingerprint(frames: [Frame]) -> Int {
  var sum = 0
  for now in frames {
    for number in [
      Int(now.mind.routine), now.mind.age, now.horse.strain(), now.events.size, now.ticks_in_step,
      now.marks_hit, now.seam.stitches,
    ] {
      sum = (sum * 31 + number) % 1_000_000_007
    }
  }

  sum
}

// These sums were taken before there was a Go.
test "shows in which Go is never pressed play and score as they always have" {
  sums = Show.all.map(show => {
    List.filled_by(20, seed => fingerprint(ragged_performance(show, seed).frames)).sum()
  })

  expect sums == [9_948_992_365, 10_465_724_596, 11_037_574_857]
}

// The ticks at which he begins to dance.
fn dances_in(frames: [Frame]) -> List<Int> {
  frames[1..]
    .filter(now => now.mind.is_committed() and not frames[now.tick - 1].mind.is_committed())
    .map(now => now.tick)
}

fn danced(tick: Int, routine: Routine) -> Note { Note { tick, routine, outcome: :danced(100) } }

test "one tap of Go hurries the rehearsal's trot, and not its cancan" {
  holds = [Hold { key: :up, from: 90, to: 209 }]
  frames = played_out(Performance(:rehearsal, 0), holds, taps: [90]).frames
  notes = notes_on(frames)
  expect dances_in(frames)[..2] == [90, 360]
  expect notes[0] == danced(0, :trot) and (notes[1].tick, notes[1].routine) == (210, :cancan)
}

const brisk_holds = [
  Hold { key: :up, from: 90, to: 209 },
  Hold { key: :space, from: 300, to: 419 },
  Hold { key: :left, from: 510, to: 629 },
]

test "three taps of Go save three seconds" {
  frames = played_out(Performance(:rehearsal, 0), brisk_holds, taps: [90, 300, 510]).frames
  notes = notes_on(frames)
  expect notes[..3] == [danced(0, :trot), danced(210, :cancan), danced(420, :sidestep_left)]
  expect notes[3].tick == 630 and frames[630].seam.stitches == 10
}

fn without_input(frames: [Frame]) -> List<Frame> {
  frames.map(now => Frame { ..now, input: Input {} })
}

test "a tap while he's trotting changes nothing" {
  frames = played_out(Performance(:rehearsal, 0), [], taps: [each(151, 200, 270)]).frames
  expect without_input(frames) == played_out(Performance(:rehearsal, 0), []).frames
  expect dances_in(frames)[1] == 420
  expect notes_on(frames)[1] == Note { tick: 270, routine: :cancan, outcome: :fumbled(0, :no_kick) }
}

test "Go saves five ticks of the gala's first step" {
  holds = [Hold { key: :space, from: 70, to: 189 }]
  notes = notes_on(played_out(Performance(:gala, 0), holds, taps: [70]).frames)
  expect notes[0] == danced(0, :cancan) and (notes[1].tick, notes[1].routine) == (190, :gallop)
}

test "Go hurries a step that he was talked into" {
  holds = [
    Hold { key: :left, to: 37 },
    Hold { key: :up, from: 117, to: 236 },
    Hold { key: :right, from: 117, to: 236 },
  ]
  notes = notes_on(played_out(Performance(:matinee, 0), holds, taps: [117]).frames)
  expect notes[1] == danced(37, :wheel_left) and notes[2].tick == 237
}

test "he doesn't hear Go after a split" {
  frames = played_out(Performance(:matinee, 0), [Hold { key: :left }], taps: [340]).frames
  expect frames[212].events.has(:split) and frames[262].mind.age == 0
  expect dances_in(frames) == [142, 367] and frames.size - 1 == 421
}

test "a retake keeps the taps before it, and needs the later ones again" {
  original = played_out(Performance(:rehearsal, 0), brisk_holds, taps: [90, 300, 510])
  expect played_out(original.retake(210), brisk_holds, taps: [300, 510]).frames == original.frames
  expect dances_in(played_out(original.retake(210), brisk_holds).frames)[..2] == [90, 360]
}

test "a hurried bow ends the show" {
  var performance = Performance(:rehearsal, 0)
  while not performance.is_over() {
    input = understudy.input_for(performance.now())
    performance.advance(Input { ..input, says_go: performance.now().mind.routine == :bow })
  }

  expect performance.now().ending() == :bowed and performance.now().mind.age == 179
}
