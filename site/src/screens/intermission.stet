// The dialog that shows while the game is paused.
import widgets/dialog
import ../game
import ../keyboard
import ./crib { Crib }
import ./tap_button { TapButton }

pub view Intermission() {
  <dialog.Dialog
    aria-label="Intermission"
    style.width="min(72rem, 94vw)"
    style.max-width="none"
    on.close={game.resume()}
    on.keydown={keyboard.key_down_in_pause(event)}
  >
    <div class="stack">
      <h2>"Intermission"</h2>
      <div class="row">
        <TapButton class="primary" autofocus on.press={game.resume()}>"On with the show"</TapButton>
        if game.is_retake {
          <TapButton aria-keyshortcuts="R" on.press={game.retake_again()}>
            "Take it again" <kbd aria-hidden="true">"R"</kbd>
          </TapButton>
          <TapButton on.press={game.back_to_the_notes()}>"Back to the notes"</TapButton>
        }
        <TapButton on.press={game.begin(game.now.show)}>"Start over"</TapButton>
        <TapButton on.press={game.leave()}>"Choose a show"</TapButton>
      </div>
      <Crib/>
    </div>
  </dialog.Dialog>
}
