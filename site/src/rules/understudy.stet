// A back half that plays by itself, with the same keys as the player. It performs behind the title,
// advises the prompter, and shows the tests that each show can be won.
import ./frame { Frame }
import ./horse { Input }
import ./improvising
import ./routine { Direction, Routine, dance_ticks, instead_of }
import ./vector { Vector }

// Like a person, it takes a moment to read an opening step, and ignores a small drift.
const reading_ticks = 24
const slack = 10.0

// A tug has to save this many centimeters of walking to be worth the time.
const worthwhile_saving = 150.0

pub fn input_for(now: Frame) -> Input {
  mind = now.mind
  has_read_step = mind.age >= reading_ticks
  if has_read_step and not mind.is_committed() and tug_to_make(now) is some(tug) {
    return Input(legs_for(tug))
  }

  offset = now.horse.offset()
  Input(
    Vector { x: correction(offset.x), y: correction(offset.y) },
    is_kicking: has_read_step and mind.routine == :cancan,
  )
}

// The tug that would do most good without toppling a prop, if the routine that he's showing is a
// bad one.
pub fn tug_to_make(now: Frame) -> Direction? {
  // A cancan goes nowhere, so it never leads him astray, even where another routine would get him
  // on. After the last mark, there's nowhere to steer him.
  routine = now.mind.routine
  if routine == :cancan or now.next_mark() is none { return none }

  cost_untugged = cost(now, routine)
  (best, _) = try Direction.all
    .map(tug => (tug, cost(now, instead_of(routine, tug))))
    .sorted_by(((_, cost_tugged)) => cost_tugged.to_int_clamped())
    .first_where(((tug, cost_tugged)) => {
      cost_untugged - cost_tugged >= worthwhile_saving and not topples_a_prop(now, tug)
    })

  best
}

// Plays the tug until he gives in. If it's too late for this routine, he does that in the next
// opening step, where he stands still whatever the routine is.
fn topples_a_prop(now: Frame, tug: Direction) -> Bool {
  input = Input(legs_for(tug))
  var later = copy now
  for _ in now.mind.age..2 * now.mind.opening_ticks + dance_ticks {
    later = later.next(input, :cancan)
    if later.events.any(event => event is :toppled(_)) { return true }
    if later.events.any(event => event is :talked_out_of(_)) { break }
  }

  false
}

fn cost(now: Frame, routine: Routine) -> F64 {
  improvising.outlook(now.horse, routine, now.marks_to_hit(), now.standing_props()).cost
}

fn correction(drift: F64) -> F64 {
  if drift.abs() > slack { -drift.sign() } else { 0.0 }
}

table legs_for(tug: Direction) -> Vector {
  :left  => Vector { x: -1.0 }
  :right => Vector { x: 1.0 }
  :back  => Vector { y: -1.0 }
}
