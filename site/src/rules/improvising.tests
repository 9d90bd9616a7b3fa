// This horse is at center stage, and faces the audience's right.
fn centered() -> Horse { Horse(Vector { y: 300.0 }, -90.0) }

test "when he's sensible he heads for the mark" {
  expect sensible_idea(centered(), Vector { x: 440.0, y: 300.0 }, []) == :gallop
  expect sensible_idea(centered(), Vector { x: 70.0, y: 550.0 }, []) == :wheel_left
  expect sensible_idea(centered(), Vector { x: -200.0, y: 300.0 }, []) == :reverse_trot
}

test "when he's sensible he doesn't charge through the cake" {
  cake = Prop { kind: :cake, at: Vector { x: 270.0, y: 300.0 } }
  mark = Vector { x: 440.0, y: 300.0 }
  expect outlook(centered(), :gallop, mark, [cake]).crashes
  expect sensible_idea(centered(), mark, [cake]) == :trot
}

test "a whim is never a repeat, or an early bow" (latest: Routine, seed: Int) {
  var rng = random.new(seed)
  idea = whim(latest, edit rng)
  expect idea != latest and idea != :bow
}
