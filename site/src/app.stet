// The Back Half: a game in which the player is the rear of a pantomime horse.
import ./game
import ./keyboard
import ./scrapbook
import ./screens/foyer { Foyer }
import ./screens/seats { Seats }
import ./screens/stage { Stage }
import ./sound/speaker

// Nothing else is saved, and every caller of save_stars has to prove that it isn't for a retake.
claim never uses Storage.set except [scrapbook.save_stars, speaker.toggle]

view Page() {
  <main class="dark" on.keydown={keyboard.key_down(event)} on.keyup={keyboard.key_up(event)}>
    match game.scene {
      :foyer(is_first_visit) => <Foyer is_first_visit={is_first_visit}/>
      :performing | :paused => <Stage key={game.attempt}/>
      :seats => <Seats/>
    }
  </main>
}
