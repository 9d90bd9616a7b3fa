// The best review that each show has had, which is kept in the browser.
import json { Json }
import storage
import ./rules/performance { Performance }
import ./rules/review { Review }
import ./rules/show { Show }

// The keys are the shows' names.
data Scrapbook { best_stars: Map<Text, Int> = Map() }
Scrapbook is Json

live saved = storage.slot("scrapbook", Scrapbook {})

pub fn best_stars(show: Show) -> Int? { @saved.value.best_stars.get(show.name) }

// A retake's stars are never kept.
pub fn paste_in(performance: Performance) {
  if performance.retaken_at is none { save_stars(performance) }
}

fn save_stars(performance: Performance) {
  proved require performance.retaken_at is none

  (show, stars) = (performance.now().show, Review(performance.frames).stars())
  @saved.change(
    book => book.best_stars[show.name] = max(stars, book.best_stars.get(show.name) else 0)
  )
}
