// What the player is holding down.
import ./rules/horse { Input }
import ./rules/vector { Vector }

pub table Control | label: Str | symbol: Str {
  forward         | "Forward"  | "↑"
  left            | "Left"     | "←"
  back            | "Back"     | "↓"
  right           | "Right"    | "→"
  kick            | "Kick"     | "Kick"
  go              | "Go"       | "Go"
}

// Two keys can hold one control, and letting go of one of them mustn't release it.
pub type Holder = keyboard(code: Text) | pointer(id: Int)

var held = Map<Holder, Control>()

pub live input = Input {
  legs: Vector { x: axis(:left, :right), y: axis(:back, :forward) },
  keys: direction_keys(),
  is_kicking: is_held(:kick),
}

pub fn is_held(control: Control) -> Bool { @held.any((_, other) => other == control) }

pub fn hold(holder: Holder, control: Control) { @held[holder] = control }

pub fn release(holder: Holder) { _ = @held.swap_remove(holder) }

pub fn release_all() { @held = Map() }

// A button that has gone, or is behind a dialog, may never hear its finger lift.
pub fn release_buttons() { @held.retain((holder, _) => holder is :keyboard(_)) }

// A button is one key, whichever finger is on it. The same keys are the same input, whichever went
// down first.
fn direction_keys() -> List<Text> {
  var keys = List<Text>()
  for holder, control in @held {
    if control is :kick | :go { continue }
    keys.push(match holder {
      :keyboard(code) => code
      :pointer(_) => "{control.label} button"
    })
  }

  keys.sorted()
}

fn axis(negative: Control, positive: Control) -> F64 {
  (if is_held(positive) { 1.0 } else { 0.0 }) - (if is_held(negative) { 1.0 } else { 0.0 })
}
