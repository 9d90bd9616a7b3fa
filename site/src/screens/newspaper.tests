import ../rules/frame { Ending }

test "the story has each figure in its place" {
  review = Review {
    ending: :out_of_time,
    marks_hit: 3,
    marks: 5,
    danced: 9,
    routines: 20,
    crashes: 2,
    tugs: 1,
    stitches: 7,
  }

  expect headline(review) == "Ends Fail to Meet"
  expect story(review)
    == "The animal danced 9 of 20 routines in step, and found 3 of its 5 marks. Our critic counted 1 change of mind and 2 crashes. It was still going when the band went home."
}

test "with the costume whole, the headline goes by the stars" {
  (ending, marks_hit, danced, crashes, stars, words) = each(
    (Ending.bowed, 5, 12, 0, 5, "Finest Hindquarters of a Generation"),
    (Ending.bowed, 5, 12, 1, 4, "A Horse of Nearly One Mind"),
    (Ending.bowed, 5, 0, 1, 3, "Recognizably a Horse"),
    (Ending.out_of_time, 0, 0, 1, 1, "Vet Called to Theater"),
  )
  review = Review {
    ending,
    marks_hit,
    marks: 5,
    danced,
    routines: 12,
    crashes,
    tugs: 0,
    stitches: 10,
  }

  expect review.stars() == stars and headline(review) == words
}
