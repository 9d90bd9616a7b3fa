// The director's notes, beside the replay.
import ../prompter
import ../rules/notes { Note, Outcome }
import ../rules/routine { ticks_per_second }
import ../screening
import ./gauges { clock_time }

// Both handlers send a note's first tick.
pub view Notepad(on.choose: Int, on.retake: Int) {
  <section class="notepad" aria-labelledby="notes-title">
    <h2 id="notes-title">"The director's notes"</h2>
    <ol>
      for note in screening.notes {
        time = clock_time(note.tick / ticks_per_second)

        <li aria-current={note.tick == screening.current_note}>
          <button
            class="plain note"
            autofocus={note.tick == screening.retaken_note}
            on.click={on.choose(note.tick)}
          >
            <span class="time">"{time} "</span>
            <b>"{note.routine.label} "</b>
            <span
              class="outcome"
              class.danced={note.outcome is :danced(_)}
              class.fumbled={note.outcome is :fumbled(_, _)}
            >
              {how_it_went(note.outcome)}
              if note.outcome is :fumbled(_, _) {
                ": "
                <span class="answer">{prompter.answer_to(note.routine)}</span>
              }
            </span>
          </button>
          <button
            class="small again"
            aria-label="Take it from here: {time}, {note.routine.label}"
            on.click={on.retake(note.tick)}
          >
            "Take it from here"
          </button>
        </li>
      }
    </ol>
  </section>
}

fn how_it_went(outcome: Outcome) -> Text {
  match outcome {
    :danced(percent) => "Danced, {percent}% in step"
    :fumbled(percent, cause) => "Fumbled, {percent}% in step, {cause.label}"
    :talked_out_of(instead) => "Talked out of, to a {instead.label}"
    :cut_short_by_split => "Cut short by the split"
    :cut_short_by_clock => "Cut short by the clock"
  }
}

expect how_it_went(:cut_short_by_clock) == "Cut short by the clock"
