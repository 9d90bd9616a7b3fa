// The replay that's being watched.
import ./commentary
import ./metronome { Metronome }
import ./rules/notes { note_covering, notes_on }
import ./rules/performance { Performance }
import ./rules/replay { Replay }
import ./rules/review { Review }
import ./sound/speaker

// It stays here, untouched, while a retake of it is on stage.
pub var performance = Performance(:rehearsal, 0)
pub var film = Replay(@performance)
pub var is_playing = false

// The note to come back to, if a retake of it is given up.
pub var retaken_note: Int? = none

pub live review = Review(@performance.frames)
pub live notes = notes_on(@performance.frames)
pub live highlights = commentary.highlights(@performance.frames)
pub live recent_event = commentary.recent_event(@film.frames, @film.tick)

// A note is known by its first tick.
pub live current_note = note_covering(@notes, @film.tick)?.tick

pub fn open(performance: Performance) {
  @performance = performance
  @film = Replay(performance)
  @retaken_note = none
  play_from(performance.retaken_at else 0)
}

pub fn retake(tick: Int) -> Performance {
  @retaken_note = tick
  @performance.retake(tick)
}

pub fn stop() { @is_playing = false }

pub fn play_or_pause() {
  if @film.is_over() { @film.seek(0) }
  @is_playing = not @is_playing
}

pub fn play_from(tick: Int) {
  @film.seek(tick)
  @is_playing = true
}

pub fn seek(tick: Int) {
  @film.seek(tick)
  if @film.is_over() { stop() }
}

task project {
  run while @is_playing

  var metronome = Metronome(await Window.next_frame())
  loop {
    time = await Window.next_frame()
    shown = @film.tick
    seek(shown + metronome.ticks_until(time))
    speaker.play(@film.frames[shown + 1..@film.tick + 1], :in_seats)
  }
}
