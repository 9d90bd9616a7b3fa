// What there is to hear in a frame. The game and the replay both play from this, so they match.
import ../footwork { ticks_per_beat }
import ../rules/frame { Event, Frame }

// Pitches are MIDI note numbers, in which 60 is middle C.
pub type Cue =
  | cornet(pitch: Int)
  | tuba(pitch: Int)
  | bell(pitch: Int)
  | coconut(pitch: Int)
  | creak
  | slide
  | applause
  | crash
  | rip

// The band's galop, with a note to each half beat. A zero is a rest.
const tune = [
  72, 0, 0, 0, 74, 77, 76, 74, 79, 0, 79, 0, 79, 81, 76, 77,
  74, 0, 74, 0, 74, 77, 76, 74, 72, 84, 83, 81, 79, 77, 76, 74,
  72, 0, 0, 0, 74, 77, 76, 74, 79, 0, 79, 0, 79, 81, 76, 77,
  74, 0, 74, 0, 74, 77, 76, 74, 72, 79, 74, 76, 72, 0, 67, 0,
]

// It has a note to each beat.
const bass_line = [48, 55, 43, 55, 48, 55, 48, 55, 43, 55, 43, 55, 48, 55, 43, 55]

pub fn cues_in(now: Frame) -> List<Cue> {
  var cues: List<Cue> = now.events.map(cue_for)
  half_beat = ticks_per_beat / 2
  if now.tick % half_beat != 0 { return cues }

  count = now.tick / half_beat
  if now.seam.is_warning() { cues.push(:creak) }
  if now.mind.is_committed() and now.mind.routine != :bow {
    cues.push(:coconut(84 - count % 2 * 5))
  }

  // The band stops to stare at a split.
  if not now.seam.is_split() { cues.extend(band(count)) }
  cues
}

fn band(count: Int) -> List<Cue> {
  var notes = List<Cue>()
  pitch = tune[count % tune.size]
  if pitch != 0 { notes.push(:cornet(pitch)) }
  if count % 2 == 0 { notes.push(:tuba(bass_line[count / 2 % bass_line.size])) }
  notes
}

table cue_for(event: Event) -> Cue {
  :danced(_)                => :applause
  :fumbled(_)               => :slide
  :talked_out_of(_)         => :bell(64)
  :hit_mark(_)              => :bell(84)
  :lost_stitch              => :bell(97)
  :toppled(_) or :bumped(_) => :crash
  :split                    => :rip
}
