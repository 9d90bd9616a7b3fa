// All that the back half can see.
import ../drawing { from_above, point }
import ../footwork
import ../rules/frame { Frame }
import ./cloth { Cloth }
import ./floor { Floor }
import ./framing { lean, partner_place }
import ./shoes { FrontLegs, HindLegs }

pub view Inside(now: Frame) {
  horse = now.horse

  <svg
    class="inside"
    viewBox="-125 -222 250 300"
    role="img"
    aria-label="Inside the costume: floorboards, chalk marks and Gerald's heels"
  >
    <g class="leaning" transform="translate({point(lean(now))})">
      <g
        class="floor"
        transform="rotate({horse.heading.round_to(2)}) translate({point(from_above(horse.hind) * -1.0)})"
      >
        <Floor now={now}/>
      </g>
      <HindLegs feet={footwork.hind_feet(now)}/>
      // His feet are all that the player has to go on, so they're drawn over the player's own.
      <g class="partner" transform="translate({point(partner_place(horse))})">
        <FrontLegs feet={footwork.front_feet(now.mind)}/>
      </g>
      <Cloth now={now}/>
    </g>
  </svg>
}
