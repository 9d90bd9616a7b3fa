// Buttons to hold in place of keys. They light up for the keyboard too.
import ../controls { Control }
import ../game

pub view Pad() {
  <div class="pad" role="group" aria-label="Hind legs">
    for control in Control.all {
      // With a handler for moves, a button keeps hold of a finger that slides off it.
      <button
        class="plain {control.name}"
        tabindex="-1"
        aria-label={control.label}
        aria-pressed={controls.is_held(control)}
        on.pointerdown={game.press(:pointer(event.id), control)}
        on.pointermove={}
        on.pointerup={controls.release(:pointer(event.id))}
        on.pointercancel={controls.release(:pointer(event.id))}
        on.contextmenu.prevent={}
      >
        {control.symbol}
      </button>
    }
  </div>
}
