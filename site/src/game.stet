// The performance that's under way.
import ./commentary
import ./controls
import ./metronome { Metronome }
import ./rules/performance { Performance }
import ./rules/review { Review }
import ./rules/show { Show }
import ./scrapbook
import ./screening

pub type Scene = foyer | stage | seats

pub var scene = Scene.foyer
var performance = Performance(:rehearsal, 0)
pub var verdict: Review? = none

pub live now = @performance.now()
pub live recent_event = commentary.recent_event(@performance.frames, @now.tick)

pub fn begin(show: Show) {
  @performance = Performance(show, Random.below(1_000_000_000))
  @scene = :stage
  controls.release_all()
  screening.stop()
}

pub fn leave() {
  @scene = :foyer
  screening.stop()
}

task perform {
  run while @scene == :stage

  var metronome = Metronome(await Window.next_frame())
  while not @performance.is_over() {
    time = await Window.next_frame()
    for _ in 0..metronome.ticks_until(time) { @performance.advance(controls.input) }
  }

  take_seats()
}

fn take_seats() {
  review = Review(@performance.frames)
  @verdict = review
  scrapbook.paste_in(@now.show, review.stars())
  screening.open(@performance)
  @scene = :seats
}
