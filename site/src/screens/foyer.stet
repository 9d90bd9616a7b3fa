// The first screen, with the shows to choose from and how to play.
import ../commentary
import ../game
import ../house/theater { Theater }
import ../metronome { Metronome }
import ../rules/performance { Performance }
import ../rules/show { Show }
import ../rules/understudy
import ../scrapbook
import ./crib { Crib }
import ./newspaper { Stars }

table billing(show: Show) -> Str {
  :rehearsal => "Start here. A prompter calls every step."
  :matinee   => "No prompter, and Gerald has ideas."
  :gala      => "Quick feet, wild whims and a wedding cake."
}

pub view Foyer(is_first_visit: Bool) {
  // A player who comes back wants a show, with as much of the poster above it as there's room for.
  task offer_the_shows {
    if is_first_visit { return }
    Window.scroll("html", 0, 0)
    Window.scroll_into_view("tickets")
  }

  <div class="foyer">
    <div class="poster">
      <header>
        <h1>"The Back Half"</h1>
        <p>
          "You are the rear of a pantomime horse. Gerald is the front, and he's making it up as he goes. All you can see is a patch of floor and two heels."
        </p>
      </header>
      <Trailer/>
      <div class="tickets" id="tickets">
        for show in Show.all { <Ticket show={show}/> }
      </div>
    </div>
    <HowToPlay/>
    <section>
      <h2>"His feet give him away"</h2>
      <Crib/>
    </section>
  </div>
}

view Ticket(show: Show) {
  <button class="plain ticket" aria-label="Play the {show.title}" on.click={game.begin(show)}>
    <b>{show.title}</b>
    if scrapbook.best_stars(show) is some(stars) { <Stars count={stars}/> }
    <span class="billing">{billing(show)}</span>
    <span class="invitation">"Play →"</span>
  </button>
}

view HowToPlay() {
  <div class="lessons">
    <section>
      <h2>"Follow"</h2>
      <p>
        "Hold the "
        <b>"arrow keys"</b>
        " or "
        <b>"WASD"</b>
        " to move the hind legs, and "
        <b>"Space"</b>
        " to kick. Every routine begins with a telltale step. Read it, and stay behind him when he goes."
      </p>
    </section>
    <section>
      <h2>"Say Go"</h2>
      <p>
        "Once you've read his step, tap "
        <b>"G"</b>
        " or the "
        <b>"Go"</b>
        " button. He stops waiting and dances, and the time saved stays on your clock. He always shows a step for a second first."
      </p>
    </section>
    <section>
      <h2>"Tug"</h2>
      <p>
        "Yellow chalk points to your next mark, and pink means trouble. To talk him out of a step, "
        <b>"pull away until the cloth is taut"</b>
        ". Pull against a turn and he goes straight. Otherwise he goes your way."
      </p>
    </section>
    <section>
      <h2>"Mind the seam"</h2>
      <p>
        "Once he's dancing, only a pull that turns the cloth "
        <b>"red"</b>
        " will sway him. Stay in the red and your ten stitches start to go. Whatever happens, you'll see it afterward from the seats."
      </p>
    </section>
    <section>
      <h2>"Take it again"</h2>
      <p>
        "With the replay come the director's notes, which say what you fumbled, and why. Choose "
        <b>"Take it from here"</b>
        " to go back to any step, and "
        <b>"R"</b>
        " to try it once more. A retake's stars aren't saved."
      </p>
    </section>
  </div>
}

// The understudy performs the gala, over and over.
view Trailer() {
  var seed = 3
  var performance = Performance(:gala, @seed)

  task perform {
    if Window.matches_media("(prefers-reduced-motion: reduce)") { return }

    var metronome = Metronome(await Window.next_frame())
    loop {
      time = await Window.next_frame()
      for _ in 0..metronome.ticks_until(time) {
        input = understudy.input_for(@performance.now())
        @performance.advance(input)
      }

      if @performance.is_over() {
        @seed += 1
        @performance = Performance(:gala, @seed)
      }
    }
  }

  live now = @performance.now()

  <div class="trailer">
    <Theater now={@now} latest={commentary.recent_event(@performance.frames, @now.tick)}/>
  </div>
}
