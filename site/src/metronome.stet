// Turns the browser's frames, which come at any rate, into the game's steady ticks.
import ./rules/mind
import ./rules/routine { ticks_per_second }
import ./rules/seam

// After a stall the game slows down, so that neither the strain warning nor an opening step can
// come and go between two draws.
const most_ticks_per_frame = 15
claim most_ticks_per_frame * 2 < seam.grace_ticks
claim most_ticks_per_frame * 3 < mind.shortest_opening

// Starting half a tick ahead keeps a 60 Hz screen's jitter from giving two ticks and then none.
pub type Metronome { milliseconds: F64, owed: F64 = 0.5 }

pub fn Metronome.new(milliseconds: F64) -> Metronome { Metronome { milliseconds } }

// How many ticks to play in the frame that's drawn at this time.
pub fn Metronome.ticks_until(edit self, milliseconds: F64) -> Int {
  claim 0 <= result <= most_ticks_per_frame

  due = @owed + (milliseconds - @milliseconds) * F64(ticks_per_second) / 1000.0
  @milliseconds = milliseconds
  @owed = due - due.floor()
  due.floor().to_int_clamped(0, most_ticks_per_frame)
}

test "a second is sixty ticks on any screen" {
  rate = each(4, 30, 60, 144)
  var metronome = Metronome(0.0), ticks = 0
  for frame in 1..=rate {
    ticks += metronome.ticks_until(F64(frame) * 1000.0 / F64(rate))
  }

  expect ticks == 60
}
