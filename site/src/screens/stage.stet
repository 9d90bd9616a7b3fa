// The screen on which the game is played.
import ../game
import ../inside/costume { Inside }

pub view Stage() {
  <section class="stage" aria-label="On stage">
    <Inside now={game.now}/>
  </section>
}
