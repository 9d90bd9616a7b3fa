// A button that takes a tap whatever other fingers are down. A browser makes a click only of a tap
// by a lone finger, and this game is played with a thumb on the pad.
import browser
import ../rules/vector { Vector }

// A finger that strays by more pixels than this is scrolling, or has thought better of it.
const most_drift = 15.0

pub view TapButton(on.press, children: view(), ...button) {
  // Where each finger landed, for as long as it may still make a tap.
  var landings = Map<Int, Vector>()

  <button
    ...
    on.click={on.press()}
    on.touchstart={for (finger, place) in changed_in(event.handle) { @landings[finger] = place }}
    on.touchmove={
      for (finger, place) in changed_in(event.handle) {
        if @landings.get(finger) is some(landing) and landing.distance_to(place) > most_drift {
          _ = @landings.swap_remove(finger)
        }
      }
    }
    on.touchend={
      for (finger, _) in changed_in(event.handle) {
        if @landings.swap_remove(finger) is none { continue }

        // Otherwise a lone finger's click would follow, on whatever is there by then.
        event.prevent_default()
        on.press()
      }
    }
  >
    children()
  </button>
}

// These are touch events and not pointer events, which stop for every finger once one has slid.
fn changed_in(handle: EventHandle) -> List<(Int, Vector)> {
  event = browser.event_of(handle)?.as<TouchEvent>() else panic("it isn't a touch event")

  // The event also lists fingers that changed at the same moment on other elements.
  own = event.changed_touches.filter(touch => touch.target == event.target)
  own.map(touch => (touch.identifier, Vector { x: touch.client_x, y: touch.client_y }))
}
