// The routines that the front half knows. Lengths are in centimeters, and time is in ticks.

pub const ticks_per_second = 60

// How long a routine lasts once its opening step is over.
pub const dance_ticks = 120

// Each tick carries him `forward` and `rightward`, and turns him `turn` degrees to his left.
pub table Routine | label: Str       | forward: F64 | rightward: F64 | turn: F64 {
  trot            | "trot"           | 1.6          | 0.0            | 0.0
  gallop          | "gallop"         | 2.35         | 0.0            | 0.0
  reverse_trot    | "reverse"        | -1.4         | 0.0            | 0.0
  wheel_left      | "left wheel"     | 0.9          | 0.0            | 0.75
  wheel_right     | "right wheel"    | 0.9          | 0.0            | -0.75
  sidestep_left   | "left sidestep"  | 0.0          | -1.45          | 0.0
  sidestep_right  | "right sidestep" | 0.0          | 1.45           | 0.0
  cancan          | "cancan"         | 0.0          | 0.0            | 0.0
  bow             | "bow"            | 0.0          | 0.0            | 0.0
}

pub type Direction = left | right | back

// What he does instead when he's tugged. A tug against a turn straightens him out, and otherwise he
// goes the way that he's pulled.
pub table instead_of(routine: Routine, tug: Direction) -> Routine {
  :wheel_right or :sidestep_right | :left  => :trot
  :wheel_left or :sidestep_left   | :right => :trot
  _                               | :left  => :wheel_left
  _                               | :right => :wheel_right
  _                               | :back  => :reverse_trot
}
