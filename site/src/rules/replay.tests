import ./horse { Horse, Input }
import ./show { Show }
import ./vector { Vector }

test "a replay has both halves just where they were at the time" (
  show: Show,
  seed: Int,
  moves: List<(i8, i8)>,
) {
  var performance = Performance(show, seed)
  var seen: List<Horse> = [performance.now().horse]
  for (x, y) in moves {
    for _ in 0..20 {
      if performance.is_over() { break }
      performance.advance(Input(Vector { x: F64(x), y: F64(y) }))
      seen.push(performance.now().horse)
    }
  }

  var replay = Replay(performance)
  for horse in seen {
    expect replay.now().horse == horse
    replay.seek(replay.tick + 1)
  }

  expect replay.is_over() and replay.tick == seen.size - 1
}
