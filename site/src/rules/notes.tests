import ./helpers { Hold, Key, played_out, ragged_performance }
import ./horse { Horse, Input }
import ./mind { Mind }
import ./performance { Performance }
import ./review { Review }
import ./show { Show }
import ./vector { Vector }

fn notes_holding(show: Show, holds: [Hold]) -> List<Note> {
  notes_on(played_out(Performance(show, 0), holds).frames)
}

test "an idle player fumbles the rehearsal's first three routines, each for its own reason" {
  expect notes_holding(:rehearsal, [])[..3] == [
    Note { tick: 0, routine: :trot, outcome: :fumbled(20, :behind) },
    Note { tick: 270, routine: :cancan, outcome: :fumbled(0, :no_kick) },
    Note { tick: 540, routine: :sidestep_left, outcome: :fumbled(23, :right) },
  ]
}

test "one tick of kicking is the difference between a cancan and a fumble" {
  expect notes_holding(:gala, [Hold { key: :space, from: 115, to: 194 }])[0].outcome == :danced(66)
  expect notes_holding(:gala, [Hold { key: :space, from: 116, to: 194 }])[0].outcome
    == :fumbled(65, :no_kick)
}

test "kicking spoils a trot that's otherwise in step" {
  holds = [Key.up, Key.space].map(key => Hold { key, from: 150, to: 269 })
  expect notes_holding(:rehearsal, holds)[0].outcome == :fumbled(0, :stray_kick)
}

test "a gallop that's started a third of a second late is fumbled" {
  holds = [Hold { key: :space, to: 194 }, Hold { key: :up, from: 290, to: 389 }]
  expect notes_holding(:gala, holds)[..2] == [
    Note { tick: 0, routine: :cancan, outcome: :danced(100) },
    Note { tick: 195, routine: :gallop, outcome: :fumbled(60, :behind) },
  ]
}

test "the notes stop at a split, though he dances on" {
  frames = played_out(Performance(:matinee, 0), [Hold { key: :left }]).frames
  expect frames.find_where(now => now.seam.is_split()) == 212
  expect notes_on(frames) == [
    Note { tick: 0, routine: :trot, outcome: :talked_out_of(:wheel_left) },
    Note { tick: 37, routine: :wheel_left, outcome: :cut_short_by_split },
  ]
}

// He faces the backcloth from the origin, so that no rounding comes between two equal distances.
fn cause_when(x: F64, y: F64, routine: Routine = :trot, kicked_for: Int = 0) -> Cause? {
  horse = Horse { front: Vector {}, heading: 0.0, hind: Vector { x, y: y - 100.0 }, kicked_for }
  cause_at(Frame { show: :gala, horse, mind: Mind(routine, 60) })
}

test "a tick's cause goes by the larger distance, lengthwise on a tie, and only then by the kick" {
  expect cause_when(24.0, -25.0) == :behind and cause_when(-24.0, 25.0) == :close
  expect cause_when(-25.0, -24.0) == :left and cause_when(25.0, 24.0) == :right
  expect cause_when(25.0, -25.0) == :behind and cause_when(-25.0, 25.0) == :close

  expect cause_when(18.0, 24.0) is none and cause_when(18.0, 24.0, kicked_for: 1) == :stray_kick
  expect cause_when(30.0, 0.0, routine: :cancan) == :no_kick
  expect cause_when(30.1, 0.0, routine: :cancan) == :right
  expect cause_when(0.0, -30.1, kicked_for: 1) == :behind
}

test "a note gives the commonest cause, and on a tie the one that came first" {
  expect commonest([:left, :no_kick, :no_kick]) == :no_kick
  expect commonest([:close, :stray_kick, :behind, :behind, :stray_kick]) == :stray_kick
  expect commonest([:right, :left, :right, :left]) == :right
}

// This reads README.md's rules for the notes straight off the frames, and looks at no event or
// counter.
fn plain_notes(frames: [Frame]) -> List<Note> {
  var notes = List<Note>()
  for tick, first in frames {
    if first.mind.age == 0 and first.seam.stitches > 0 {
      notes.push(Note { tick, routine: first.mind.routine, outcome: plain_outcome(frames[tick..]) })
    }
  }

  notes
}

fn plain_outcome(frames: [Frame]) -> Outcome {
  usual = frames[0].show.opening_ticks
  tap = frames[1..].find_where(now => now.input.says_go)
  opening = if tap is some(index) { (index + 1).clamp(60, usual) } else { usual }
  for age in 1..opening + 120 {
    now = frames.get(age) else return :cut_short_by_clock
    if now.mind.age == 0 { return :talked_out_of(now.mind.routine) }
    if now.seam.stitches == 0 { return :cut_short_by_split }
  }

  causes = frames[opening..opening + 120].filter_map(plain_cause)
  percent = (120 - causes.size) * 100 / 120
  if causes.size <= 40 { return :danced(percent) }

  var worst = causes[0]
  for cause in causes {
    if causes.count(other => other == cause) > causes.count(other => other == worst) {
      worst = cause
    }
  }

  :fumbled(percent, worst)
}

fn plain_cause(now: Frame) -> Cause? {
  Vector { x, y } = now.horse.offset()
  if x * x + y * y > 900.0 {
    distances = [(Cause.behind, -y), (Cause.close, y), (Cause.left, -x), (Cause.right, x)]
    return distances.first_where(((_, distance)) => distance == max(x.abs(), y.abs()))?.0
  }

  match (now.mind.routine == :cancan, now.input.is_kicking) {
    (true, false) => :no_kick
    (false, true) => :stray_kick
    else => none
  }
}

fn check_notes(frames: [Frame]) {
  (notes, review) = (notes_on(frames), Review(frames))
  expect notes == plain_notes(frames)
  expect notes.count(note => note.outcome is :danced(_)) == review.danced
  expect notes.count(note => note.outcome is :danced(_) | :fumbled(_, _)) == review.routines
  expect notes.count(note => note.outcome is :talked_out_of(_)) == review.tugs
}

test "the notes match a plain reading of the recording, and the review" (show: Show, seed: Int) {
  check_notes(ragged_performance(show, seed, is_hasty: each(false, true)).frames)
}

test "a split can come on a routine's last tick, on the next one's first, or as he gives in" {
  var splits = List<Frame>()
  for to in 37..41 {
    for from in 60..85 {
      holds = [Hold { key: :left, to }, Hold { key: :left, from }]
      frames = played_out(Performance(:matinee, 0), holds).frames
      check_notes(frames)
      splits.extend(frames.filter(now => now.events.has(:split)))
    }
  }

  expect splits.any(now => now.mind.is_finished())
  expect splits.any(now => now.mind.age == 0 and now.events == [:split])
  expect splits.any(now => now.events.any(event => event is :talked_out_of(_)))
}

test "the clock cuts short a step that begins on the very last tick" {
  // With this seed, the costume lasts through all 24 routines though nothing is held.
  frames = played_out(Performance(:matinee, 13), []).frames
  check_notes(frames)
  last = notes_on(frames).last() else panic("there are no notes")
  expect last.tick == 5400 and last.outcome == :cut_short_by_clock
}

test "a note lasts from its first tick until the next note's" {
  notes = notes_holding(:matinee, [Hold { key: :left }])
  expect [0, 36, 37, 421].map(tick => note_covering(notes, tick)?.tick) == [0, 0, 37, 37]
}
