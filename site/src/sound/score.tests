import ../rules/horse { Input }
import ../rules/performance { Performance }
import ../rules/vector { Vector }

test "the seam creaks before it rips, and then the band falls silent" {
  var performance = Performance(:rehearsal, 0)
  while not performance.is_over() { performance.advance(Input(Vector { x: -1.0 })) }
  cues: List<Cue> = performance.frames.flat_map(cues_in)

  rip = cues.find(:rip) else panic("it never ripped")
  expect cues[..2] == [:cornet(72), :tuba(48)]
  expect cues[..rip].has(:creak)
  expect not cues[rip..].any(cue => cue is :cornet(_) | :tuba(_) | :creak)
}
