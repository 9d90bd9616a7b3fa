// What the director makes of a recording: a note for each opening step that was begun before any
// split.
import ./frame { Event, Frame }
import ./horse { step_tolerance }
import ./review { Review }
import ./routine { Routine, dance_ticks }

// Why the back half is out of step.
pub table Cause | label: Str {
  behind        | "too far behind"
  close         | "too close"
  left          | "too far left"
  right         | "too far right"
  no_kick       | "no kick"
  stray_kick    | "stray kick"
}

pub type Outcome =
  | danced(percent: Int)
  | fumbled(percent: Int, cause: Cause)
  | talked_out_of(instead: Routine)
  | cut_short_by_split
  | cut_short_by_clock

// `tick` is the opening step's first.
pub data Note { key tick: Int, routine: Routine, outcome: Outcome }

// The note on the routine that he's in at this frame.
fn Note.new(now: Frame, outcome: Outcome) -> Note {
  Note { tick: now.tick - now.mind.age, routine: now.mind.routine, outcome }
}

// The notes on a show that's over. They're taken from the same events that the critic counts.
pub fn notes_on(frames: [Frame]) -> List<Note> {
  claim if Review(frames) returns review {
    result.count(note => note.outcome is :danced(_)) == review.danced
      and result.count(note => note.outcome is :danced(_) | :fumbled(_, _)) == review.routines
      and result.count(note => note.outcome is :talked_out_of(_)) == review.tugs
  }

  var notes = List<Note>()
  for tick, now in frames {
    invariant agree(notes, frames[..tick].flat_map(moment => moment.events))

    for i, event in now.events {
      invariant agree(notes, frames[..tick].flat_map(moment => moment.events) + now.events[..i])

      if note_if_routine_ends(frames, now, event) is some(note) { notes.push(note) }
    }
  }

  // No event ends a routine that's cut short.
  last_whole = frames.last_where(now => not now.seam.is_split()) else panic("a show starts whole")
  has_split = last_whole.tick < frames.size - 1
  unfinished = Note(last_whole, if has_split { :cut_short_by_split } else { :cut_short_by_clock })
  if notes.last()?.tick != unfinished.tick { notes.push(unfinished) }
  notes
}

spec fn agree(notes: [Note], events: [Event]) -> Bool {
  notes.count(note => note.outcome is :danced(_)) == events.count(event => event is :danced(_))
    and notes.count(note => note.outcome is :danced(_) | :fumbled(_, _))
      == events.count(event => event is :danced(_) | :fumbled(_))
    and notes.count(note => note.outcome is :talked_out_of(_))
      == events.count(event => event is :talked_out_of(_))
}

// A note lasts until the next one begins. The last one lasts to the end, even after a split.
pub fn note_covering(notes: [Note], tick: Int) -> read Note? {
  notes.last_where(note => note.tick <= tick)
}

// The note on the routine that this event ends, if it ends one.
fn note_if_routine_ends(frames: [Frame], now: Frame, event: Event) -> Note? {
  percent = now.ticks_in_step * 100 / dance_ticks
  match event {
    :danced(_) => Note(now, :danced(percent))
    :fumbled(_) => {
      dance = frames[now.tick + 1 - dance_ticks..=now.tick]
      Note(now, :fumbled(percent, commonest(dance.filter_map(cause_at))))
    }
    :talked_out_of(_) => Note(frames[now.tick - 1], :talked_out_of(now.mind.routine))
    else => none
  }
}

fn cause_at(now: Frame) -> Cause? {
  if now.horse.is_in_step(now.mind) { return none }

  offset = now.horse.offset()
  if offset.length() <= step_tolerance {
    if now.mind.routine == :cancan { :no_kick } else { :stray_kick }
  } else if offset.y.abs() >= offset.x.abs() {
    if offset.y < 0.0 { :behind } else { :close }
  } else {
    if offset.x < 0.0 { :left } else { :right }
  }
}

// On a tie, it's the one that came first.
fn commonest(causes: [Cause]) -> Cause {
  causes.min_by(cause => -causes.count(other => other == cause))
    else panic("a fumble has ticks that are out of step")
}
