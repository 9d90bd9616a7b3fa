// The dialog that shows while the game is paused.
import widgets/dialog
import ../game
import ./crib { Crib }

pub view Intermission() {
  <dialog.Dialog
    aria-label="Intermission"
    style.width="min(72rem, 94vw)"
    style.max-width="none"
    on.close={game.resume()}
    on.keydown={ignore_if_held(event)}
  >
    <div class="stack">
      <h2>"Intermission"</h2>
      <div class="row">
        <button class="primary" autofocus on.click={game.resume()}>"On with the show"</button>
        <button on.click={game.begin(game.now.show)}>"Start over"</button>
        <button on.click={game.leave()}>"Choose a show"</button>
      </div>
      <Crib/>
    </div>
  </dialog.Dialog>
}

// A key that has been down since before the pause mustn't end it.
fn ignore_if_held(event: KeyEvent) {
  if event.repeat and event.key is "Escape" | " " { event.prevent_default() }
}
