// Where the player is, and the performance that's under way.
import ./commentary
import ./controls { Control, Holder }
import ./metronome { Metronome }
import ./rules/horse { Input }
import ./rules/performance { Performance }
import ./rules/routine { ticks_per_second }
import ./rules/seam
import ./rules/show { Show }
import ./scrapbook
import ./screening
import ./sound/speaker

pub type Scene = foyer(is_first_visit: Bool) | performing | paused | seats

const curtain_time = 1s

// A retake may begin just before a stitch goes, so its count-in has to be warning enough.
const count_in_ticks = 2 * ticks_per_second
claim count_in_ticks >= seam.grace_ticks

pub var scene = Scene.foyer(true)

// A fresh show draws the stage anew. A retake leaves it in place, with any fingers on its buttons.
pub var attempt = 0
var retakes = 0
var performance = Performance(:rehearsal, 0)

// A retake stands still for this many more ticks. They're the metronome's, so a stall can't use
// them up unseen.
pub var count_in = 0

// A tap may be over before the next tick, so it waits here for that one.
var says_go = false

pub live now = @performance.now()
pub live recent_event = commentary.recent_event(@performance.frames, @now.tick)
pub live is_retake = @performance.retaken_at is not none
pub live is_over = @count_in == 0 and @performance.is_over()

pub fn begin(show: Show) {
  put_on_stage(Performance(show, Random.below(1_000_000_000)))
  @attempt += 1
  controls.release_all()
}

// Goes back to a tick of the performance whose notes were last shown.
pub fn retake(tick: Int) {
  put_on_stage(screening.retake(tick))
  @retakes += 1
}

pub fn retake_again() {
  if @scene is :performing | :paused and @performance.retaken_at is some(tick) { retake(tick) }
}

pub fn back_to_the_notes() { @scene = :seats }

// A key or a button has gone down. It's held on any screen, ready for a retake or a pause's end,
// but only a fresh press during a show says Go.
pub fn press(holder: Holder, control: Control, is_repeat: Bool = false) {
  controls.hold(holder, control)
  if control == :go and not is_repeat and @scene == :performing { @says_go = true }
}

fn put_on_stage(take performance: Performance) {
  @performance = performance
  @says_go = false
  @count_in = if @is_retake { count_in_ticks } else { 0 }
  @scene = :performing
  screening.stop()
  speaker.wake()
}

pub fn leave() {
  @scene = :foyer(false)
  screening.stop()
}

// The keys that are down stay down, and the pause screen goes on listening for them.
pub fn pause() {
  if @scene != :performing { return }

  @scene = :paused
  if @count_in > 0 { @count_in = count_in_ticks }
  controls.release_buttons()
}

pub fn resume() {
  if @scene == :paused { @scene = :performing }
}

// A key that's let go in another window is never reported, and the show shouldn't go on unwatched.
task pause_when_away {
  loop {
    await Window.wait_for(["blur", "visibilitychange"])
    pause()
    controls.release_all()
  }
}

task perform {
  run while @scene == :performing
  restart on @attempt, @retakes

  if @now.tick == 0 and not @is_retake { await sleep(curtain_time) }
  var metronome = Metronome(await Window.next_frame())
  while not @is_over {
    time = await Window.next_frame()
    advance(metronome.ticks_until(time))
  }

  // The player may leave while the curtain falls, so the stars are saved first.
  scrapbook.paste_in(@performance)
  await sleep(curtain_time)
  take_seats()
}

fn advance(ticks: Int) {
  counted = min(ticks, @count_in)
  @count_in -= counted

  recorded = @performance.frames.size
  for _ in counted..ticks {
    @performance.advance(Input { ..controls.input, says_go: @says_go })
    @says_go = false
  }

  speaker.play(@performance.frames[recorded..], :in_costume)
}

fn take_seats() {
  screening.open(@performance)
  controls.release_buttons()
  @scene = :seats
}
