// The next morning's review.
import ../rules/review { Merit, Review }

pub view Newspaper(review: Review, is_retake: Bool) {
  <article class="newspaper">
    <p class="masthead">"The Morning Nosebag"</p>
    <h2>{headline(review)}</h2>
    <p class="verdict"><Stars count={review.stars()}/></p>
    if is_retake {
      <p class="retake">"This was a retake, so its stars aren't saved."</p>
    }
    <p class="story">{story(review)}</p>
    <ul>
      for merit in Merit.all {
        <li class.earned={review.earns(merit)}>
          "{if review.earns(merit) { "★" } else { "☆" }} {merit.label}"
        </li>
      }
    </ul>
  </article>
}

pub view Stars(count: Int) {
  <span class="stars" role="img" aria-label="{count} of {Merit.all.size} stars">
    for star in 0..Merit.all.size {
      if star < count { "★" } else { "☆" }
    }
  </span>
}

fn headline(review: Review) -> Text {
  if review.ending == :split { return "A Show of Two Halves" }
  match review.stars() {
    5 => "Finest Hindquarters of a Generation"
    4 => "A Horse of Nearly One Mind"
    3 => "Recognizably a Horse"
    2 => "Ends Fail to Meet"
    else => "Vet Called to Theater"
  }
}

fn story(review: Review) -> Text {
  routines = if review.routines == 0 {
    "didn't finish a single routine"
  } else {
    "danced {review.danced} of {review.routines.with_noun("routine")} in step"
  }

  dancing = "The animal {routines}, and found {review.marks_hit} of its {review.marks} marks."
  incidents = "Our critic counted {review.tugs.with_noun("change of mind", "changes of mind")} and {review.crashes.with_noun("crash", "crashes")}."
  finale = match review.ending {
    some(:bowed) => "Roses were thrown."
    some(:split) => "Several children will need it explained."
    some(:out_of_time) | none => "It was still going when the band went home."
  }

  "{dancing} {incidents} {finale}"
}
