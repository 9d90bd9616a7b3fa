// A replay is a recording and a place in it. It simulates nothing, and never blends two frames.
import ./frame { Frame }
import ./performance { Performance }

pub type Replay { pub readonly frames: List<Frame>, pub readonly tick: Int }
  claim 0 <= @tick < @frames.size
  claim every method { identical(@frames, old @frames) }

pub fn Replay.new(performance: Performance) -> Replay {
  claim identical(result.frames, performance.frames) and result.tick == 0

  Replay { frames: performance.frames, tick: 0 }
}

pub fn Replay.now(self) -> read Frame {
  claim identical(result, @frames[@tick])

  @frames[@tick]
}

pub fn Replay.last_tick(self) -> Int { @frames.size - 1 }

pub fn Replay.is_over(self) -> Bool { @tick == @last_tick() }

// A tick that's outside the recording stands for its nearer end.
pub fn Replay.seek(edit self, tick: Int) {
  claim @tick == max(0, min(tick, @frames.size - 1))

  @tick = tick.clamp(0, @last_tick())
}
