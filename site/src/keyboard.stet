// What each key does, on any screen.
import widgets/shortcuts { Command }
import ./controls { Control }
import ./game
import ./sound/speaker

type Action = pause | mute | retake

const commands = [
  Command { id: Action.pause, label: "Pause", keys: "escape" },
  Command { id: Action.pause, label: "Pause", keys: "p" },
  Command { id: Action.mute, label: "Sound on or off", keys: "m" },
  Command { id: Action.retake, label: "Take it again", keys: "r" },
]

// These are physical keys, so WASD is in the same place on any layout.
table control_for(code: Str) -> Control? {
  "ArrowUp" or "KeyW"    => :forward
  "ArrowLeft" or "KeyA"  => :left
  "ArrowDown" or "KeyS"  => :back
  "ArrowRight" or "KeyD" => :right
  "Space"                => :kick
  "KeyG"                 => :go
  else                   => none
}

var listener = shortcuts.Listener()

pub fn key_down(event: KeyEvent) {
  // A key that's held repeats, but it gives its command only once. WASD go on moving the legs in a
  // layout that has its R on one of them.
  found = control_for(event.code)
  if found is none and not event.repeat and @listener.press(event, commands) is some(action) {
    run(action)
    return
  }

  // A Mac doesn't report a key that's let go while Command is down.
  if event.meta { controls.release_all() }
  if event.ctrl or event.meta or event.alt { return }

  control = found else return
  game.press(:keyboard(event.code), control, is_repeat: event.repeat)

  // In a pause or off the stage, a key keeps its usual job too.
  if game.scene == :performing { event.prevent_default() }
}

// A key that goes down in a dialog doesn't reach the page by itself, though one that comes up does.
pub fn key_down_in_pause(event: KeyEvent) {
  // A key that has been down since before the pause mustn't end it.
  if event.repeat and event.key is "Escape" | " " { event.prevent_default() }

  // Escape is left to close the dialog.
  if event.key != "Escape" { key_down(event) }
}

pub fn key_up(event: KeyEvent) { controls.release(:keyboard(event.code)) }

fn run(action: Action) {
  match action {
    :pause => game.pause()
    :mute => speaker.toggle()
    :retake => game.retake_again()
  }
}
