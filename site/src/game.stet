// The performance that's under way.
import ./commentary
import ./controls
import ./metronome { Metronome }
import ./rules/performance { Performance }
import ./rules/review { Review }
import ./rules/show { Show }
import ./scrapbook
import ./screening
import ./sound/speaker

pub type Scene = foyer | stage | seats

const curtain_time = 1s

pub var scene = Scene.foyer
pub var is_paused = false
pub var attempt = 0
var performance = Performance(:rehearsal, 0)
pub var verdict: Review? = none

pub live now = @performance.now()
pub live recent_event = commentary.recent_event(@performance.frames, @now.tick)

pub fn begin(show: Show) {
  @performance = Performance(show, Random.below(1_000_000_000))
  @attempt += 1
  @scene = :stage
  @is_paused = false
  controls.release_all()
  screening.stop()
  speaker.wake()
}

pub fn leave() {
  @scene = :foyer
  screening.stop()
}

pub fn pause() {
  @is_paused = @scene == :stage
  controls.release_all()
}

pub fn resume() { @is_paused = false }

// A key that's let go in another window is never reported, and the show shouldn't go on unwatched.
task pause_when_away {
  loop {
    await Window.wait_for(["blur", "visibilitychange"])
    pause()
  }
}

task perform {
  run while @scene == :stage and not @is_paused
  restart on @attempt

  if @now.tick == 0 { await sleep(curtain_time) }
  var metronome = Metronome(await Window.next_frame())
  while not @performance.is_over() {
    time = await Window.next_frame()
    advance(metronome.ticks_until(time))
  }

  // The player may leave while the curtain falls, so the stars are saved first.
  write_review()
  await sleep(curtain_time)
  take_seats()
}

fn advance(ticks: Int) {
  recorded = @performance.frames.size
  for _ in 0..ticks { @performance.advance(controls.input) }
  speaker.play(@performance.frames[recorded..], :in_costume)
}

fn write_review() {
  review = Review(@performance.frames)
  @verdict = review
  scrapbook.paste_in(@now.show, review.stars())
}

fn take_seats() {
  screening.open(@performance)
  @scene = :seats
}
