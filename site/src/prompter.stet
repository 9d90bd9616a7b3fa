// What each opening step means, and the advice that's whispered during the rehearsal.
import ./rules/frame { Frame }
import ./rules/routine { Direction, Routine }
import ./rules/understudy

pub table telltale_of(routine: Routine) -> Str {
  :trot           => "Foot forward"
  :gallop         => "Paws the floor"
  :reverse_trot   => "Toes in"
  :wheel_left     => "Toe points left"
  :wheel_right    => "Toe points right"
  :sidestep_left  => "Foot slides left"
  :sidestep_right => "Foot slides right"
  :cancan         => "Heels click"
  :bow            => "Legs cross"
}

// The keys that keep the back half in step. In a wheel, the back of a horse swings the other way.
pub table answer_to(routine: Routine) -> Str {
  :trot           => "hold ↑"
  :gallop         => "hold ↑ early"
  :reverse_trot   => "hold ↓"
  :wheel_left     => "hold ↑ and →"
  :wheel_right    => "hold ↑ and ←"
  :sidestep_left  => "hold ←"
  :sidestep_right => "hold →"
  :cancan         => "hold Kick (Space)"
  :bow            => "stand still"
}

table key_for(tug: Direction) -> Str {
  :left  => "←"
  :right => "→"
  :back  => "↓"
}

pub fn prompt(now: Frame) -> Text {
  routine = now.mind.routine
  if now.seam.is_split() { return "Curtain! Somebody get the curtain!" }
  if now.mind.is_tug_spent() { return "That told him. Now let go!" }
  if now.mind.is_committed() {
    return "Now {answer_to(if routine == :gallop { :trot } else { routine })}!"
  }

  if understudy.tug_to_make(now) is some(tug) {
    return "A {routine.label}? Not here! Hold {key_for(tug)} to tug him out of it."
  }

  "{telltale_of(routine)}: that's a {routine.label}. Get ready to {answer_to(routine)}."
}
