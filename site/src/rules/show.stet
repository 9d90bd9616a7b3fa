// The three shows, and how the stage is set for each.
import ./mind { OpeningTicks }
import ./routine { Routine, ticks_per_second }
import ./stage { Prop }
import ./vector { Vector }

// `sense` is the chance that the front half picks a routine for a reason, and not on a whim.
pub table Show | title: Str        | opening_ticks: OpeningTicks | seconds: Int | sense: F64 {
  rehearsal    | "Dress Rehearsal" | 150                         | 80           | 0.55
  matinee      | "Matinée"         | 105                         | 90           | 0.5
  gala         | "Gala Night"      | 75                          | 100          | 0.35
}

pub const entrance = Vector { x: -380.0, y: 240.0 }
pub const entrance_heading = -90.0

pub fn Show.ticks(self) -> Int { @seconds * ticks_per_second }

// The chalk marks, in the order that they have to be hit.
pub fn Show.marks(self) -> List<Vector> {
  match self {
    :rehearsal => [at(-130, 240), at(200, 440), at(330, 190), at(-20, 200)]
    :matinee => [at(-60, 240), at(340, 420), at(0, 480), at(-330, 380), at(0, 180)]
    :gala => [at(20, 220), at(360, 300), at(120, 490), at(-340, 440), at(-300, 180), at(0, 200)]
  }
}

pub fn Show.props(self) -> List<Prop> {
  match self {
    :rehearsal => [
      Prop { kind: :churn, at: at(130, 290) },
      Prop { kind: :beanstalk, at: at(-330, 520) },
    ]
    :matinee => [
      Prop { kind: :churn, at: at(300, 190) },
      Prop { kind: :beanstalk, at: at(-210, 560) },
      Prop { kind: :dame, at: at(210, 560) },
    ]
    :gala => [
      Prop { kind: :churn, at: at(230, 130) },
      Prop { kind: :beanstalk, at: at(-130, 570) },
      Prop { kind: :cake, at: at(-90, 355) },
      Prop { kind: :dame, at: at(400, 520) },
    ]
  }
}

// The routines that he starts with, before he begins to improvise.
pub fn Show.overture(self) -> List<Routine> {
  match self {
    :rehearsal => [:trot, :cancan, :sidestep_left]
    :matinee => [:trot]
    :gala => [:cancan, :gallop]
  }
}

fn at(x: Int, y: Int) -> Vector { Vector { x: F64(x), y: F64(y) } }

test "every mark can be stood on without hitting anything" (show: Show) {
  for mark in show.marks() {
    expect stage.edge_at(mark) is none
    expect show.props()
      .all(prop => prop.at.distance_to(mark) > stage.mark_radius + stage.prop_radius)
  }
}
