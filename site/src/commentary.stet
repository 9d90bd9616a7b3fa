// The words for what happens in a performance.
import ./rules/frame { Event, Frame }
import ./rules/routine { Routine }
import ./rules/show { Show }
import ./rules/stage { Edge, PropKind }

const caption_ticks = 110

const grumbles: List<Text> = [
  "Oh, all right then.",
  "I was going to do that anyway.",
  "Who's the head here?",
  "Mind my braces!",
  "Everyone's a director.",
]

// The last thing to happen by this tick, if it's still fresh.
pub fn recent_event(frames: [Frame], tick: Int) -> Event? {
  eventful = try frames[max(tick - caption_ticks, 0)..=tick].last_where(
    moment => not moment.events.is_empty()
  )
  eventful.events.last()
}

// What it sounds like from inside the costume.
pub fn as_heard(event: Event) -> Text {
  match event {
    :danced(routine) => "Applause for the {routine.label}!"
    :fumbled(routine) => "Sniggers. That wasn't much of a {routine.label}."
    :talked_out_of(routine) => "Gerald: “{grumbles[Int(routine) % grumbles.size]}”"
    :hit_mark(number) => "A cheer! That was mark {number}."
    :toppled(:churn) => "A long, rolling clang."
    :toppled(:beanstalk) => "A creak, a pause, and a tremendous rustle."
    :toppled(:cake) => "A splat, in three tiers."
    :toppled(:dame) => "A shriek, in a rich baritone."
    :bumped(:pit) => "A trombone, cut off in mid-note."
    :bumped(:backcloth) => "Gerald: “Who put that sky there?”"
    :bumped(:wings) => "A thud. The stage manager says a word."
    :lost_stitch => "Ping! There goes a stitch."
    :split => "R-r-r-rip. It's suddenly very drafty."
  }
}

// What it looks like from the seats.
pub fn as_seen(event: Event) -> Text {
  match event {
    :danced(routine) => "A splendid {routine.label}"
    :fumbled(routine) => "Half a {routine.label}"
    :talked_out_of(routine) => "Second thoughts about a {routine.label}"
    :hit_mark(number) => "Into spotlight {number}"
    :toppled(prop) => "Down goes the {prop.label}"
    :bumped(edge) => "Straight into the {edge.label}"
    :lost_stitch => "A stitch flies"
    :split => "One horse becomes two"
  }
}

// The replay keeps room for each of these.
pub const all_captions: List<Text> = all_events().map(as_seen)

fn all_events() -> List<Event> {
  var events: List<Event> = [:lost_stitch, :split]
  for routine in Routine.all {
    events.extend([:danced(routine), :fumbled(routine), :talked_out_of(routine)])
  }

  most_marks = Show.all.map(show => show.marks().size).max() else panic("there are no shows")
  for number in 1..=most_marks { events.push(:hit_mark(number)) }
  for prop in PropKind.all { events.push(:toppled(prop)) }
  for edge in Edge.all { events.push(:bumped(edge)) }
  events
}

test "the replay has room for any caption" (event: Event) {
  // No show has more than six marks.
  expect all_captions.has(as_seen(event)) or (event is :hit_mark(number) and not 1 <= number <= 6)
}

pub data Highlight { tick: Int, event: Event }

// The moments that are worth jumping to in a replay.
pub fn highlights(frames: [Frame]) -> List<Highlight> {
  frames.flat_map(moment => {
    notable =
      moment.events.filter(event => event is :hit_mark(_) | :toppled(_) | :bumped(_) | :split)
    notable.map(event => Highlight { tick: moment.tick, event })
  })
}
