// What a key does as it goes down, on any screen.
import widgets/shortcuts { Command }
import ./controls
import ./game
import ./sound/speaker

type Action = pause | mute | retake

const commands = [
  Command { id: Action.pause, label: "Pause", keys: "escape" },
  Command { id: Action.pause, label: "Pause", keys: "p" },
  Command { id: Action.mute, label: "Sound on or off", keys: "m" },
  Command { id: Action.retake, label: "Take it again", keys: "r" },
]

var listener = shortcuts.Listener()

pub fn press(event: KeyEvent) {
  // A key that's held repeats, but it gives its command only once. WASD are places on the keyboard,
  // and go on moving the legs in a layout that has its R on one of them.
  is_control = controls.control_for(event.code) is not none
  command = if event.repeat or is_control { none } else { @listener.press(event, commands) }
  match command {
    some(:pause) => game.pause()
    some(:mute) => speaker.toggle()
    some(:retake) => game.retake_again()
    none => hold(event)
  }
}

fn hold(event: KeyEvent) {
  // A key that goes down off the stage keeps its usual job, but may still be held for a retake.
  if controls.hold_key(event) and game.scene == :performing {
    event.prevent_default()
    if controls.control_for(event.code) == :go and not event.repeat { game.say_go() }
  }
}
