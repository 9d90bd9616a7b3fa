fn strained(start: Seam, strain: Int, ticks: Int) -> Seam {
  var seam = start
  for _ in 0..ticks { seam = seam.next(strain) }
  seam
}

test "a strain just short of the warning does no harm" {
  expect strained(Seam(), 57, 5000) == Seam()
}

test "however great the strain, the first stitch outlasts the grace period" {
  expect strained(Seam(), 9999, 1).is_warning()
  expect strained(Seam(), 9999, 45).stitches == 10
  expect strained(Seam(), 9999, 46).stitches == 9
}

test "easing off starts the grace period again, but mends nothing" {
  eased = strained(Seam(), 58, 60).next(0)
  expect eased.stitches == 8 and not eased.is_warning()
  expect strained(eased, 58, 45).stitches == 8
}

test "the costume splits when the last stitch goes, and stays split" {
  expect not strained(Seam(), 58, 153).is_split()
  split = strained(Seam(), 58, 154)
  expect split.is_split() and split.next(0).is_split()
}
