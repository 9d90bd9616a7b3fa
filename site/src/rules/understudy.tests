import ./helpers { played_out, understudy_performance }
import ./performance { Performance }
import ./review { Review }
import ./show { Show }

test "each show can earn five stars, and a back half that pays attention never loses a stitch" {
  show = each(Show.rehearsal, Show.matinee, Show.gala)
  reviews = List.filled_by(8, seed => Review(understudy_performance(show, seed).frames))
  expect reviews.any(review => review.stars() == 5)
  expect reviews.count(review => review.ending == :bowed) >= 6
  expect reviews.all(review => review.stitches == 10)
}

test "a back half that does nothing never changes his mind, and the gala tears it off" {
  review = Review(played_out(Performance(:gala, each(0..4)), []).frames)
  expect review.tugs == 0 and review.ending == :split
}
