// All that the back half can see.
import ../drawing { from_above, point }
import ../footwork
import ../rules/frame { Frame }
import ../rules/horse { Horse }
import ../rules/vector { Vector }
import ./cloth { Cloth }
import ./floor { Floor }
import ./shoes { FrontLegs, HindLegs }

// The player's own feet are at the origin, and the way that the horse faces is up.
pub view Inside(now: Frame) {
  horse = now.horse
  partner = from_above(horse.relative(horse.hind) * -1.0)

  <svg
    class="inside"
    viewBox="-125 -222 250 300"
    role="img"
    aria-label="Inside the costume: floorboards, chalk marks and Gerald's heels"
  >
    <g transform="translate({point(lean(horse))})">
      <g
        class="floor"
        transform="rotate({horse.heading.round_to(2)}) translate({point(from_above(horse.hind) * -1.0)})"
      >
        <Floor now={now}/>
      </g>
      <g class="partner" transform="translate({point(partner)})">
        <FrontLegs feet={footwork.front_feet(now.mind)}/>
      </g>
      <HindLegs feet={footwork.hind_feet(now)}/>
      <Cloth now={now}/>
    </g>
  </svg>
}

// The picture leans after him a little, to keep his shoes in sight.
fn lean(horse: Horse) -> Vector {
  stretch = horse.stretch()
  from_above(stretch.unit()) * min(stretch.length() * 0.35, 40.0)
}
