// The performance that's under way.
import ./commentary
import ./controls
import ./metronome { Metronome }
import ./rules/performance { Performance }
import ./rules/show { Show }
import ./screening

pub type Scene = foyer | stage | seats

pub var scene = Scene.foyer
var performance = Performance(:rehearsal, 0)

pub live now = @performance.now()
pub live recent_event = commentary.recent_event(@performance.frames, @now.tick)

pub fn begin(show: Show) {
  @performance = Performance(show, Random.below(1_000_000_000))
  @scene = :stage
  controls.release_all()
}

task perform {
  run while @scene == :stage

  var metronome = Metronome(await Window.next_frame())
  while not @performance.is_over() {
    time = await Window.next_frame()
    for _ in 0..metronome.ticks_until(time) { @performance.advance(controls.input) }
  }

  screening.open(@performance)
  @scene = :seats
}
