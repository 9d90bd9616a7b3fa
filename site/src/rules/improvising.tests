import ./frame { Frame }
import ./horse { Input }
import ./mind { Mind, Pull }

// This horse is at center stage, and faces the audience's right.
fn centered() -> Horse { Horse(Vector { y: 300.0 }, -90.0) }

test "when he's sensible he heads for the mark" {
  expect sensible_idea(centered(), [Vector { x: 440.0, y: 300.0 }], []) == :gallop
  expect sensible_idea(centered(), [Vector { x: 70.0, y: 550.0 }], []) == :wheel_left
  expect sensible_idea(centered(), [Vector { x: -200.0, y: 300.0 }], []) == :reverse_trot
}

test "when he's sensible he doesn't charge through the cake" {
  cake = Prop { kind: :cake, at: Vector { x: 270.0, y: 300.0 } }
  mark = Vector { x: 440.0, y: 300.0 }
  expect outlook(centered(), :gallop, [mark], [cake]).crashes
  expect sensible_idea(centered(), [mark], [cake]) == :trot
}

test "a whim is never a repeat, or an early bow" (latest: Routine, seed: Int) {
  var rng = random.new(seed)
  idea = whim(latest, edit rng)
  expect idea != latest and idea != :bow
}

// Plays the dance by the game's own rules, with a back half that keeps exactly to its place.
fn crashes_when_played(start: Frame) -> Bool {
  var now = copy start
  while not now.mind.is_finished() {
    moved = now.next(Input {}, :bow).horse
    now.horse.hind = Horse(moved.front, moved.heading).hind
    now = now.next(Input {}, :bow)
    if now.events.any(event => event is :toppled(_) | :bumped(_)) { return true }
  }

  false
}

test "a crash is foreseen just when playing the routine would have one" {
  set_time_limit(120s)
  routine = repertoire()[each(0..repertoire().size)]
  var mind = Mind(routine, 60)
  for _ in 0..59 { mind = mind.next(Pull {}, [], routine) }

  var rng = random.new(1)
  for _ in 0..400 {
    front = Vector { x: rng.float() * 900.0 - 450.0, y: rng.float() * 440.0 + 110.0 }
    horse = Horse(front, rng.float() * 360.0)
    now = Frame { show: :gala, horse, mind, marks_hit: rng.below(6) }
    foreseen = outlook(horse, routine, now.marks_to_hit(), now.standing_props())
    expect foreseen.crashes == crashes_when_played(now)
  }
}
