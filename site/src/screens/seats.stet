// The screen that replays a performance from the audience's seats.
import icons { Icon }
import ../house/theater { Theater }
import ../rules/routine { ticks_per_second }
import ../screening
import ./gauges { clock_time }

pub view Seats() {
  <div class="seats">
    <section aria-label="The replay">
      <h1>"What the audience saw"</h1>
      <div class="screen">
        <Theater now={screening.film.now()} latest={screening.recent_event}/>
      </div>
      <Transport/>
    </section>
  </div>
}

view Transport() {
  live elapsed = clock_time(screening.film.tick / ticks_per_second)

  <div class="transport">
    <button
      class="icon"
      aria-label={if screening.is_playing { "Pause the replay" } else { "Play the replay" }}
      on.click={screening.play_or_pause()}
    >
      <Icon name={if screening.is_playing { icons.pause } else { icons.play }}/>
    </button>
    <input
      type="range"
      aria-label="Place in the replay"
      aria-valuetext={@elapsed}
      min="0"
      max={screening.film.last_tick()}
      value={screening.film.tick}
      on.input={screening.seek(value)}
    />
    <span class="clock">
      "{@elapsed} / {clock_time(screening.film.last_tick() / ticks_per_second)}"
    </span>
  </div>
}
