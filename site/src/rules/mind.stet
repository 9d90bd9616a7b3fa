// What the front half means to do, and what it takes to talk him out of it.
import ./routine { Direction, Routine, dance_ticks, instead_of }
import ./seam

// The centimeters of stretch that sway him during an opening step, and after he has committed.
pub const firm_pull = 32
pub const desperate_pull = seam.warning_strain

// A pull has to last this long, so that a stumble isn't taken for a tug.
pub const tug_ticks = 12

// No opening step is shown for less than a second.
pub const shortest_opening = 60
pub type OpeningTicks = Int where shortest_opening <= it <= 600

pub data Pull { force: Int = 0, direction: Direction = :back }

pub type Mind {
  pub readonly routine: Routine,
  // How long he shows each opening step for, unless he's told to go.
  pub readonly opening_ticks: OpeningTicks,
  // The age at which he begins to dance this routine.
  pub readonly commits_at: OpeningTicks,
  // The ticks since he began this routine's opening step.
  pub readonly age: Size = 0,
  pub readonly pulled_for: Size = 0,
  // One tug changes his mind once, however long it's held. These keys have been down, and the cloth
  // pulled, ever since he gave in.
  pub readonly spent_keys: List<Text> = [],
}

pub fn Mind.new(routine: Routine, opening_ticks: OpeningTicks) -> Mind {
  Mind { routine, opening_ticks, commits_at: opening_ticks }
}

pub fn Mind.is_committed(self) -> Bool { @age >= @commits_at }

pub fn Mind.is_tug_spent(self) -> Bool { not @spent_keys.is_empty() }

// Whether this is the routine's last tick.
pub fn Mind.is_finished(self) -> Bool { @age >= @commits_at + dance_ticks - 1 }

pub fn Mind.pull_needed(self) -> Int {
  if @is_committed() { desperate_pull } else { firm_pull }
}

// How far he is through the opening step, or else through the dance, from 0 to 1.
pub fn Mind.progress(self) -> F64 {
  if not @is_committed() { return F64(@age) / F64(@commits_at) }
  F64(@age - @commits_at) / F64(dance_ticks)
}

// A pull toward where he's already going is no argument.
fn Mind.is_swayed_by(self, pull: Pull, keys: [Text]) -> Bool {
  not @spent_keys.any(key => keys.has(key))
    and pull.force >= @pull_needed()
    and instead_of(@routine, pull.direction) != @routine
}

// Either he carries on with the same routine, or he starts an opening step from its beginning. He
// only starts one early after enough pull from a fresh tug, whose keys are then spent for as long
// as they're held and the cloth is pulled. Only a Go in an opening step brings its dance forward.
pub spec fn may_follow(
  earlier: Mind,
  later: Mind,
  pull: Pull,
  keys: [Text],
  hears_go: Bool,
) -> Bool {
  is_fresh = every key in earlier.spent_keys { not keys.has(key) }
  is_enough = is_fresh and pull.force >= earlier.pull_needed()
  carries_on = later.age == earlier.age + 1 and later.routine == earlier.routine
  may_start = earlier.is_finished() or (is_enough and earlier.pulled_for + 1 >= tug_ticks)
  counts_pull = later.pulled_for == 0 or (is_enough and later.pulled_for == earlier.pulled_for + 1)
  gives_in = later.age == 0 and not earlier.is_finished()
  spends_keys = every key in keys {
    if gives_in or (earlier.spent_keys.has(key) and pull.force > 0) { later.spent_keys.has(key) }
  }

  commits_at = if later.age == 0 {
    earlier.opening_ticks
  } else if hears_go {
    min(max(later.age, shortest_opening), earlier.commits_at)
  } else {
    earlier.commits_at
  }

  ((carries_on and not earlier.is_finished()) or (later.age == 0 and may_start))
    and later.commits_at == commits_at
    and counts_pull
    and spends_keys
    and later.opening_ticks == earlier.opening_ticks
}

// His mind a tick later. `keys` are the direction keys that are down, and `idea` is the routine
// that he'll go on to if this one is over. A Go is for the step that he's showing now, so it's lost
// if he begins another.
pub fn Mind.next(self, pull: Pull, keys: [Text], idea: Routine, hears_go: Bool = false) -> Mind {
  claim may_follow(self, result, pull, keys, hears_go)

  // He can't be stubborn: a tug that's firm and long enough always works.
  claim if not @is_finished() and @is_swayed_by(pull, keys) and @pulled_for + 1 >= tug_ticks {
    result.routine != @routine and result.routine == instead_of(@routine, pull.direction)
  }

  spent_keys = @spent_keys.filter(key => keys.has(key) and pull.force > 0)
  if @is_finished() { return Mind { ..Mind(idea, @opening_ticks), spent_keys } }

  pulled_for = if @is_swayed_by(pull, keys) { @pulled_for + 1 } else { 0 }
  if pulled_for < tug_ticks {
    is_hurried = hears_go and not @is_committed()
    commits_at = if is_hurried { max(@age + 1, shortest_opening) } else { @commits_at }
    return Mind { ..self, commits_at, age: @age + 1, pulled_for, spent_keys }
  }

  Mind { ..Mind(instead_of(@routine, pull.direction), @opening_ticks), spent_keys: keys }
}
