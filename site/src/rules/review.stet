// What the critic makes of a recording.
import ./frame { Ending, Event, Frame }

// Each merit is worth a star.
pub table Merit  | label: Str {
  whole          | "Stay in one piece"
  half_the_marks | "Hit half the marks"
  bowed          | "Hit them all, and bow"
  in_step        | "Dance 3 in 4 routines in step"
  tidy           | "Finish without a crash"
}

pub data Review {
  ending: Ending?,
  marks_hit: Int,
  marks: Int,
  danced: Int,
  routines: Int,
  crashes: Int,
  tugs: Int,
  stitches: Int,
}

pub fn Review.new(frames: [Frame]) -> Review {
  last = frames.last() else panic("a recording is never empty")
  events: List<Event> = frames.flat_map(moment => moment.events)
  Review {
    ending: last.ending(),
    marks_hit: last.marks_hit,
    marks: last.show.marks().size,
    danced: events.count(event => event is :danced(_)),
    routines: events.count(event => event is :danced(_) | :fumbled(_)),
    crashes: events.count(event => event is :toppled(_) | :bumped(_)),
    tugs: events.count(event => event is :talked_out_of(_)),
    stitches: last.seam.stitches,
  }
}

pub fn Review.earns(self, merit: Merit) -> Bool {
  match merit {
    :whole => @stitches > 0
    :half_the_marks => @marks_hit * 2 >= @marks
    :bowed => @ending == :bowed
    :in_step => @danced > 0 and @danced * 4 >= @routines * 3
    :tidy => @stitches > 0 and @crashes == 0
  }
}

pub fn Review.stars(self) -> Int { Merit.all.count(merit => @earns(merit)) }
