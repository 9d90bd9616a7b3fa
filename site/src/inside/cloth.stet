// The inside of the horse's hide, with the stage lights glowing through it.
import ../drawing { between, line_through, loop_around, point, scatter }
import ../rules/frame { Frame }
import ../rules/horse { Horse }
import ../rules/mind
import ../rules/seam { all_stitches }
import ../rules/vector { Vector }
import ./hem { Hem, Pleat, pleats_per_part }

pub view Cloth(now: Frame) {
  // After a split the player's half hangs slack, wherever the other half goes.
  live wearers = if now.seam.is_split() { Horse(Vector {}, 0.0) } else { now.horse }
  live shape = Hem(@wearers, now.tick)
  live opening = loop_around(@shape.pleats.map(pleat => pleat.hem))
  live is_taut = @wearers.strain() >= mind.firm_pull

  <g class="cloth" class.taut={@is_taut} class.straining={now.seam.is_warning()}>
    <radialGradient id="hide" gradientUnits="userSpaceOnUse" cx="0" cy="-70" r="300">
      <stop offset="0.25" stop-color="#54242a"/>
      <stop offset="0.55" stop-color="#2c1219"/>
      <stop offset="1" stop-color="#150a0d"/>
    </radialGradient>
    <path class="shade" d={@opening} stroke-width="34"/>
    <path class="shade" d={@opening} stroke-width="22"/>
    <path class="shade" d={@opening} stroke-width="12"/>
    <path d="M-2000-2000H2000V2000H-2000Z{@opening}" fill="url(#hide)" fill-rule="evenodd"/>
    <path class="dapples" d={dapples(@shape.pleats)}/>
    <path class="folds" d={folds(@shape.pleats)}/>
    <path class="creases" d={creases(@shape)} opacity={min(@shape.tension, 0.9).round_to(2)}/>
    <HalfSeam
      pleat={@shape.left_waist()}
      tension={@shape.tension}
      stitches={now.seam.stitches / 2}
    />
    <HalfSeam
      pleat={@shape.right_waist()}
      tension={@shape.tension}
      stitches={(now.seam.stitches + 1) / 2}
    />
    <path class="hem" d={@opening}/>
    <path class="hem-stitching" d={@opening}/>
  </g>
}

fn folds(pleats: [Pleat]) -> Text {
  pleats.chunks(2)
    .map(pair => {
      line_through([pair[0].hem, pair[0].anchor, between(pair[0].anchor, pair[1].anchor, 0.8)])
    })
    .join("")
}

// The spots are pinned to the pleats, so they stretch when the cloth does.
fn dapples(pleats: [Pleat]) -> Text {
  var path = ""
  for i in 0..pleats.size - 3 by 4 {
    near = 0.03 + scatter(i) * 0.2
    far = near + 0.07 + scatter(i + 1) * 0.06
    (first, middle, last) = (pleats[i], pleats[i + 1], pleats[i + 3])
    path.add(loop_around([
      first.at(near),
      first.at(far),
      middle.at(far + 0.02),
      last.at(far - 0.02),
      last.at(near),
    ]))
  }

  path
}

// These run along the line of the pull, from the player toward the partner.
fn creases(shape: Hem) -> Text {
  var path = ""
  for first in [0, 2 * pleats_per_part] {
    for row in 1..=4 {
      side = shape.pleats[first + row - 1..first + pleats_per_part - row + 2]
      path.add(line_through(side.map(pleat => pleat.at(F64(row) * 0.016))))
    }
  }

  path
}

// Light gets in as the seam is pulled apart. Stitches go from the hem outward.
view HalfSeam(pleat: Pleat, tension: F64, stitches: Int) {
  lost = all_stitches / 2 - stitches
  gap = (0.4 + min(tension, 1.5) * 2.2 + F64(lost) * 0.9).round_to(1)
  degrees = (pleat.anchor - pleat.hem).bearing().round_to(1)

  <g transform="translate({point(pleat.hem)}) rotate({degrees})">
    <path d="M{-gap} -2Q{-gap} 30 0 62Q{gap} 30 {gap} -2Z" fill="#ffd98a" opacity="0.75"/>
    for i in 0..all_stitches / 2 {
      (y, reach) = (6 + i * 7, gap + 2.5)
      if i < lost {
        <path class="loose-thread" d="M{-reach} {y}q-3-1-3 4M{reach} {y}q4 1 2 5"/>
      } else {
        <path class="stitch" d="M{-reach} {y}L{reach} {y + 4}M{reach} {y}L{-reach} {y + 4}"/>
      }
    }
  </g>
}
