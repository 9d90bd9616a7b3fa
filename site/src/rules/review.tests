import ./performance { Performance }

const flawless = Review {
  ending: :bowed,
  marks_hit: 5,
  marks: 5,
  danced: 12,
  routines: 12,
  crashes: 0,
  tugs: 3,
  stitches: 10,
}

test "the critic counts what happened" {
  first = copy Performance(:matinee, 0).now()
  frames = [
    Frame { ..first, events: [:danced(:trot), :toppled(:dame)] },
    Frame { ..first, events: [:fumbled(:gallop), :bumped(:pit), :bumped(:wings), :bumped(:pit)] },
    Frame { ..first, tick: 5400, marks_hit: 3, events: [:danced(:cancan), :talked_out_of(:trot)] },
  ]
  expect Review(frames) == Review {
    ending: :out_of_time,
    marks_hit: 3,
    marks: 5,
    danced: 2,
    routines: 3,
    crashes: 4,
    tugs: 1,
    stitches: 10,
  }
}

test "each star is lost just where its label says" {
  expect flawless.stars() == 5
  expect Review { ..flawless, stitches: 1, danced: 9 }.stars() == 5
  expect Review { ..flawless, danced: 8 }.stars() == 4
  expect Review { ..flawless, crashes: 1 }.stars() == 4
  expect Review { ..flawless, ending: :out_of_time, marks_hit: 3 }.stars() == 4
  expect Review { ..flawless, ending: :out_of_time, marks_hit: 2 }.stars() == 3
}

test "tearing the costume at once earns nothing" {
  expect Review {
    ..flawless,
    ending: :split,
    marks_hit: 0,
    danced: 0,
    routines: 0,
    stitches: 0,
  }.stars() == 0
}
