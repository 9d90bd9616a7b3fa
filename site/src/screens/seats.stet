// The screen that replays a performance from the audience's seats.
import icons { Icon }
import ../commentary
import ../game
import ../house/theater { Theater }
import ../inside/costume { Inside }
import ../rules/routine { ticks_per_second }
import ../screening
import ./gauges { clock_time }
import ./mute { MuteButton }
import ./newspaper { Newspaper }
import ./notepad { Notepad }
import ./steady_words { SteadyWords }

// A highlight starts this long before the moment itself.
const lead_in = 90

pub view Seats() {
  live now = screening.film.now()

  <div class="seats">
    <section aria-label="The replay">
      <header>
        <h1>"What the audience saw"</h1>
        <p class="caption">
          <SteadyWords
            words={screening.recent_event.map(commentary.as_seen) else ""}
            choices={commentary.all_captions}
          />
        </p>
      </header>
      <div class="screen" id="screen"><Theater now={@now} latest={screening.recent_event}/></div>
      <Transport/>
      <Highlights/>
    </section>
    <aside>
      <figure><figcaption>"What you saw"</figcaption><Inside now={@now}/></figure>
      <Newspaper
        review={screening.review}
        is_retake={screening.performance.retaken_at is not none}
      />
      <div class="row">
        <button class="primary" on.click={game.begin(@now.show)}>"Go on again"</button>
        <button on.click={game.leave()}>"Choose a show"</button>
      </div>
    </aside>
    <Notepad on.choose={watch_from(value)} on.retake={game.retake(value)}/>
  </div>
}

// On a phone, the notes are a long way below the picture.
fn watch_from(tick: Int) {
  screening.play_from(tick)
  Window.scroll_into_view("screen")
}

view Highlights() {
  <div class="highlights" role="group" aria-label="Highlights">
    for i, highlight in screening.highlights key i {
      <button
        class="small"
        class.mishap={highlight.event is not :hit_mark(_)}
        on.click={screening.play_from(highlight.tick - lead_in)}
      >
        "{clock_time(highlight.tick / ticks_per_second)} {commentary.as_seen(highlight.event)}"
      </button>
    }
  </div>
}

view Transport() {
  live elapsed = clock_time(screening.film.tick / ticks_per_second)

  <div class="transport">
    <button
      class="icon"
      aria-label={if screening.is_playing { "Pause the replay" } else { "Play the replay" }}
      on.click={screening.play_or_pause()}
    >
      <Icon name={if screening.is_playing { icons.pause } else { icons.play }}/>
    </button>
    <input
      type="range"
      aria-label="Place in the replay"
      aria-valuetext={@elapsed}
      min="0"
      max={screening.film.last_tick()}
      value={screening.film.tick}
      on.input={screening.seek(value)}
    />
    <span class="clock">
      "{@elapsed} / {clock_time(screening.film.last_tick() / ticks_per_second)}"
    </span>
    <MuteButton/>
  </div>
}
