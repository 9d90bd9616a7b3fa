// The Back Half: a game in which the player is the rear of a pantomime horse.
import ./controls
import ./game
import ./screens/foyer { Foyer }
import ./screens/seats { Seats }
import ./screens/stage { Stage }

fn press(event: KeyEvent) {
  if game.scene != :stage or event.ctrl or event.meta or event.alt { return }
  control = controls.control_for(event.code) else return
  event.prevent_default()
  controls.hold(:keyboard(event.code), control)
}

view Page() {
  <main class="dark" on.keydown={press(event)} on.keyup={controls.release(:keyboard(event.code))}>
    match game.scene {
      :foyer => <Foyer/>
      :stage => <Stage/>
      :seats => <Seats/>
    }
  </main>
}
