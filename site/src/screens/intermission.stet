// The dialog that shows while the game is paused.
import widgets/dialog
import ../game
import ./crib { Crib }

pub view Intermission() {
  <dialog.Dialog
    aria-label="Intermission"
    style.width="min(72rem, 94vw)"
    style.max-width="none"
    on.close={game.resume()}
  >
    <div class="stack">
      <h2>"Intermission"</h2>
      <div class="row">
        <button class="primary" autofocus on.click={game.resume()}>"On with the show"</button>
        <button on.click={game.begin(game.now.show)}>"Start over"</button>
        <button on.click={game.leave()}>"Choose a show"</button>
      </div>
      <Crib/>
    </div>
  </dialog.Dialog>
}
