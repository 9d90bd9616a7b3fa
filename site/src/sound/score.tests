import ../rules/helpers { Hold, played_out }
import ../rules/performance { Performance }

test "the seam creaks before it rips, and then the band falls silent" {
  performance = played_out(Performance(:rehearsal, 0), [Hold { key: :left }])
  cues: List<Cue> = performance.frames.flat_map(cues_in)

  rip = cues.find(:rip) else panic("it never ripped")
  expect cues[..2] == [:cornet(72), :tuba(48)]
  expect cues[..rip].has(:creak)
  expect not cues[rip..].any(cue => cue is :cornet(_) | :tuba(_) | :creak)
}
