// The screen on which the game is played.
import icons { Icon }
import ../commentary
import ../game
import ../inside/costume { Inside }
import ../prompter
import ../rules/routine { ticks_per_second }
import ./crib { Crib }
import ./gauges { RoutineGauge, StrainGauge, Tally }
import ./intermission { Intermission }
import ./mute { MuteButton }
import ./pad { Pad }
import ./steady_words { SteadyWords }
import ./tap_button { TapButton }

pub view Stage() {
  <section class="stage" aria-label="On stage">
    <div class="picture"><Inside now={game.now}/></div>
    <header>
      <Tally now={game.now}/>
      <div class="row">
        <MuteButton/>
        <TapButton class="icon" aria-label="Pause" on.press={game.pause()}>
          <Icon name={icons.pause}/>
        </TapButton>
      </div>
    </header>
    <div class="gauges">
      <RoutineGauge now={game.now}/>
      <StrainGauge now={game.now}/>
    </div>
    <aside><Crib is_compact={true}/></aside>
    <div class="news">
      if game.now.seam.is_warning() {
        <p class="strain-warning" role="alert">"The seam is straining! Get back behind him!"</p>
      } else {
        <p class="heard" role="status">
          if game.recent_event is some(event) { {commentary.as_heard(event)} }
        </p>
      }
    </div>
    if game.now.show == :rehearsal {
      <p class="prompt">
        <small>"Prompter"</small>
        <SteadyWords words={prompter.prompt(game.now)} choices={prompter.all_prompts}/>
      </p>
    }
    <div class="controls"><Pad/></div>
    if game.is_retake {
      <p class="retake" class.counting={game.count_in > 0} role="status">
        "Retake"
        if game.count_in > 0 { " in {game.count_in.ceil_div(ticks_per_second)}" }
      </p>
    }

    // A retake begins with the curtain already up.
    if game.is_over or not game.is_retake {
      <div class="curtain" class.falling={game.is_over}></div>
    }
    if game.scene == :paused { <Intermission/> }
  </section>
}
