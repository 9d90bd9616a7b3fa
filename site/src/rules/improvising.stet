// How the front half thinks of what to do next.
import random
import ./horse { Horse }
import ./routine { Routine, dance_ticks }
import ./stage { Prop }
import ./vector { Vector }

// Costs are in centimeters still to go, so these say how far he'd walk to avoid each thing.
const crash_cost = 2000.0
const cost_per_degree = 2.5

// Where a routine would lead.
pub data Outlook { hits_mark: Bool, crashes: Bool, cost: F64 }

// Dances the routine in his head, with a back half that keeps its place. `marks` are those that are
// still to be hit, in order.
pub fn outlook(start: Horse, routine: Routine, marks: [Vector], props: [Prop]) -> Outlook {
  require not marks.is_empty()

  mark = marks[0]
  var horse = copy start, hits_mark = false, crashes = false
  for _ in 0..dance_ticks {
    edge = horse.dance(routine, if hits_mark { marks.get(1) } else { mark })
    horse = Horse(horse.front, horse.heading)
    hits_mark = hits_mark or horse.is_on(mark)
    crashes = crashes or edge is not none or props.any(prop => horse.hits(prop))
  }

  way = horse.relative(mark)
  detour = if hits_mark { 0.0 } else { way.length() + way.bearing().abs() * cost_per_degree }
  Outlook { hits_mark, crashes, cost: if crashes { detour + crash_cost } else { detour } }
}

// The routine that does most to reach the first of the marks.
pub fn sensible_idea(horse: Horse, marks: [Vector], props: [Prop]) -> Routine {
  repertoire().min_by(routine => outlook(horse, routine, marks, props).cost.to_int_clamped())
    else panic("he knows no routines")
}

// Anything but what he has just done.
pub fn whim(latest: Routine, edit rng: random.Rng) -> Routine {
  rng.choice(repertoire().filter(routine => routine != latest)) else panic("he knows no routines")
}

// He saves the bow for the end.
fn repertoire() -> List<Routine> { Routine.all.filter(routine => routine != :bow) }
