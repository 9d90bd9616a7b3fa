// One tick of a performance. A frame holds all that's needed to draw it, from either side of the
// cloth.
import ./horse { Horse, Input }
import ./mind { Mind, Pull }
import ./routine { Routine, dance_ticks }
import ./seam { Seam }
import ./show { Show }
import ./stage { Edge, Prop, PropKind }
import ./vector { Vector }

// A routine counts as danced together if the back half is in step for this much of it.
const ticks_in_step_needed = dance_ticks * 2 / 3

// After a split, the stagehands take this long to find the rope for the curtain.
const curtain_delay = 210

pub type Event =
  | danced(Routine)
  | fumbled(Routine)
  | talked_out_of(Routine)
  | hit_mark(number: Int)
  | toppled(PropKind)
  | bumped(Edge)
  | lost_stitch
  | split

pub type Ending = bowed | out_of_time | split

pub data Fall { prop: PropKind, tick: Int }

pub data Frame {
  show: Show,
  tick: Int = 0,
  horse: Horse,
  // What the player was holding, and the pull that he felt, as this tick began.
  input: Input = Input {},
  pull: Pull = Pull {},
  mind: Mind,
  seam: Seam = Seam(),
  split_for: Int = 0,
  marks_hit: Int = 0,
  falls: List<Fall> = [],
  // These two start again with each routine.
  ticks_in_step: Int = 0,
  has_bumped: Bool = false,
  events: List<Event> = [],
}

// The mark to head for, until they've all been hit.
pub fn Frame.next_mark(self) -> Vector? { @show.marks().get(@marks_hit) }

pub fn Frame.marks_to_hit(self) -> List<Vector> { @show.marks()[@marks_hit..] }

pub fn Frame.ticks_since_fall(self, prop: PropKind) -> Int? {
  @falls.first_where(fall => fall.prop == prop).map(fall => @tick - fall.tick)
}

pub fn Frame.standing_props(self) -> List<Prop> {
  @show.props().filter(prop => @ticks_since_fall(prop.kind) is none)
}

// Why the show ends with this frame, if it does. The band plays on for a horse that has earned its
// bow.
pub fn Frame.ending(self) -> Ending? {
  claim if result == :split { @seam.stitches == 0 }

  if @seam.is_split() {
    return if @split_for >= curtain_delay { :split } else { none }
  }

  if @mind.routine == :bow and @mind.is_finished() { return :bowed }

  // He has to finish the routine that hit the last mark, and then bow, so there's time for two.
  overtime = if @next_mark() is none { 2 * (@mind.opening_ticks + dance_ticks) } else { 0 }
  if @tick >= @show.ticks() + overtime { :out_of_time } else { none }
}

// The rules that hold between any frame and the next.
pub spec fn may_follow(earlier: Frame, later: Frame) -> Bool {
  stays_put = identical(later.horse.front, earlier.horse.front)
    and identical(later.horse.heading, earlier.horse.heading)
  felt = if earlier.seam.is_split() { Pull {} } else { earlier.horse.pull(later.input.legs) }
  hears_go = later.input.says_go and not earlier.seam.is_split()
  is_strained = later.horse.strain() >= seam.warning_strain and not later.seam.is_split()
  later.tick == earlier.tick + 1
    and later.show == earlier.show
    and later.pull == felt
    and mind.may_follow(earlier.mind, later.mind, later.pull, later.input.keys, hears_go)
    and seam.may_follow(earlier.seam, later.seam)
    and later.seam.is_warning() == is_strained
    and (later.mind.is_committed() or stays_put)
}

// The frame after this one. `idea` is the routine that comes next if this one is over.
pub fn Frame.next(self, input: Input, idea: Routine) -> Frame {
  claim may_follow(self, result) and identical(result.input, input)

  pull = if @seam.is_split() { Pull {} } else { @horse.pull(input.legs) }
  hears_go = input.says_go and not @seam.is_split()
  var later = Frame {
    ..copy self,
    tick: @tick + 1,
    input,
    pull,
    mind: @mind.next(pull, input.keys, idea, hears_go),
    events: [],
  }

  edge = later.horse.lead(later.mind, @next_mark())
  later.horse.follow(input, @seam.is_split())
  later.seam = @seam.next(later.horse.strain())

  if later.mind.age == 0 { later.record_new_routine(@mind) }
  later.record_wear(@seam)
  later.record_crashes(edge)
  if not later.seam.is_split() {
    later.record_dancing()
    later.record_mark()
  }

  later
}

fn Frame.record_new_routine(edit self, earlier: Mind) {
  if not earlier.is_finished() { @events.push(:talked_out_of(earlier.routine)) }
  @ticks_in_step = 0
  @has_bumped = false
}

fn Frame.record_wear(edit self, earlier: Seam) {
  if @seam.is_split() { @split_for += 1 }
  if @seam.stitches < earlier.stitches {
    @events.push(if @seam.is_split() { :split } else { :lost_stitch })
  }
}

fn Frame.record_crashes(edit self, edge: Edge?) {
  if edge is some(hit) and not @has_bumped {
    @has_bumped = true
    @events.push(:bumped(hit))
  }

  for prop in @standing_props() {
    if @horse.hits(prop) {
      @falls.push(Fall { prop: prop.kind, tick: @tick })
      @events.push(:toppled(prop.kind))
    }
  }
}

fn Frame.record_dancing(edit self) {
  if @mind.is_committed() and @horse.is_in_step(@mind) { @ticks_in_step += 1 }
  if @mind.is_finished() {
    is_together = @ticks_in_step >= ticks_in_step_needed
    @events.push(if is_together { :danced(@mind.routine) } else { :fumbled(@mind.routine) })
  }
}

fn Frame.record_mark(edit self) {
  if @next_mark() is some(mark) and @horse.is_on(mark) {
    @marks_hit += 1
    @events.push(:hit_mark(@marks_hit))
  }
}
