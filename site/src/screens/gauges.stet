// The figures and captions that are laid over the inside of the costume.
import ../rules/frame { Frame }
import ../rules/horse { step_tolerance }
import ../rules/mind
import ../rules/routine { ticks_per_second }
import ../rules/seam

const fullest_strain = 80

pub fn clock_time(seconds: Int) -> Text { "{seconds / 60}:{(seconds % 60).zero_pad(2)}" }

pub view Tally(now: Frame) {
  seconds_left = max(now.show.ticks() - now.tick, 0).ceil_div(ticks_per_second)

  <dl class="tally">
    <div><dt>"Marks"</dt><dd>"{now.marks_hit} of {now.show.marks().size}"</dd></div>
    <div><dt>"Stitches"</dt><dd>"{now.seam.stitches}"</dd></div>
    <div><dt>"Curtain in"</dt><dd>{clock_time(seconds_left)}</dd></div>
  </dl>
}

// A routine isn't named until he commits to it, since reading his feet is the game.
pub view RoutineGauge(now: Frame) {
  is_dancing = now.mind.is_committed()
  is_in_step = now.horse.is_in_step(now.mind) and not now.seam.is_split()

  <div
    class="gauge routine"
    class.good={is_dancing and is_in_step}
    class.bad={is_dancing and not is_in_step}
  >
    <p>
      if is_dancing {
        "The {now.mind.routine.label}: "
        <b>
          if is_in_step { "in step" } else { "out of step" }
        </b>
      } else {
        "Opening step: "
        <b>"watch his feet"</b>
      }
    </p>
    <div class="track">
      <div class="level" style.width="{(now.mind.progress() * 100.0).round()}%"></div>
    </div>
  </div>
}

pub view StrainGauge(now: Frame) {
  strain = if now.seam.is_split() { 0 } else { now.horse.strain() }

  <div class="gauge strain" class.firm={strain >= mind.firm_pull} class.bad={now.seam.is_warning()}>
    <p>"The cloth: " <b>{state_of_cloth(now)}</b></p>
    <div class="track">
      <div class="level" style.width="{percent(strain)}%"></div>
      <div class="notch" style.left="{percent(mind.firm_pull)}%"></div>
      <div class="notch" style.left="{percent(seam.warning_strain)}%"></div>
    </div>
  </div>
}

fn percent(strain: Int) -> Int { min(strain, fullest_strain) * 100 / fullest_strain }

fn state_of_cloth(now: Frame) -> Text {
  if now.seam.is_split() { return "split" }
  if now.seam.is_warning() { return "straining" }
  if now.horse.strain() >= mind.firm_pull { return "taut" }
  if now.horse.offset().y > step_tolerance { "bunched" } else { "easy" }
}
