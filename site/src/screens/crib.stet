// A crib sheet of the opening steps, drawn with the very poses that the game uses.
import ../footwork
import ../inside/shoes { FrontLegs }
import ../prompter
import ../rules/routine { Routine }

pub view Crib(is_compact: Bool = false) {
  <ul class="crib" class.compact={is_compact} aria-label="Gerald's opening steps">
    for routine in Routine.all {
      <li>
        <svg viewBox="-75 -74 150 140" aria-hidden="true">
          <FrontLegs feet={footwork.telltale(routine, 1.0)}/>
        </svg>
        <div>
          <b>{routine.label}</b>
          if not is_compact { <span>"{prompter.telltale_of(routine)}:"</span> }
          <span class="answer">{prompter.answer_to(routine)}</span>
        </div>
      </li>
    }
  </ul>
}
