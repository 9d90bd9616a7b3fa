// What each opening step means, and the advice that's whispered during the rehearsal.
import ./rules/frame { Frame }
import ./rules/routine { Direction, Routine }
import ./rules/understudy

pub table telltale_of(routine: Routine) -> Str {
  :trot           => "Foot forward"
  :gallop         => "Paws the floor"
  :reverse_trot   => "Toes in"
  :wheel_left     => "Toe points left"
  :wheel_right    => "Toe points right"
  :sidestep_left  => "Foot slides left"
  :sidestep_right => "Foot slides right"
  :cancan         => "Heels click"
  :bow            => "Legs cross"
}

// The keys that keep the back half in step. In a wheel, the back of a horse swings the other way.
pub table answer_to(routine: Routine) -> Str {
  :trot           => "hold ↑"
  :gallop         => "hold ↑ early"
  :reverse_trot   => "hold ↓"
  :wheel_left     => "hold ↑ and →"
  :wheel_right    => "hold ↑ and ←"
  :sidestep_left  => "hold ←"
  :sidestep_right => "hold →"
  :cancan         => "hold Kick (Space)"
  :bow            => "stand still"
}

table key_for(tug: Direction) -> Str {
  :left  => "←"
  :right => "→"
  :back  => "↓"
}

type Call = curtain | let_go | dance(Routine) | tug(Routine, Direction) | get_ready(Routine)

// The prompter's box keeps room for each of these.
pub const all_prompts: List<Text> = all_calls().map(wording)

pub fn prompt(now: Frame) -> Text { wording(call_for(now)) }

fn call_for(now: Frame) -> Call {
  routine = now.mind.routine
  if now.seam.is_split() { return :curtain }
  if now.mind.is_tug_spent() { return :let_go }
  if now.mind.is_committed() { return :dance(routine) }
  if understudy.tug_to_make(now) is some(tug) { :tug(routine, tug) } else { :get_ready(routine) }
}

fn wording(call: Call) -> Text {
  match call {
    :curtain => "Curtain! Somebody get the curtain!"
    :let_go => "That told him. Now let go!"
    // A gallop has the trot's key, and once he's off it's too late to say "early".
    :dance(:gallop) => "Now {answer_to(:trot)}!"
    :dance(routine) => "Now {answer_to(routine)}!"
    :tug(routine, tug) => "A {routine.label}? Not here! Hold {key_for(tug)} to tug him out of it."
    :get_ready(routine) =>
      "{telltale_of(routine)}: that's a {routine.label}. Get ready to {answer_to(routine)}."
  }
}

fn all_calls() -> List<Call> {
  var calls: List<Call> = [:curtain, :let_go]
  for routine in Routine.all {
    calls.extend([:dance(routine), :get_ready(routine)])
    for tug in Direction.all { calls.push(:tug(routine, tug)) }
  }

  calls
}
