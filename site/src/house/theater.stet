// A frame as the audience saw it.
import ../drawing { point }
import ../rules/frame { Frame }
import ../rules/vector { Vector }
import ./anatomy
import ./perspective { Spot, scale_at }

pub view Theater(now: Frame) {
  <svg
    class="theater"
    viewBox="-640 0 1280 720"
    role="img"
    aria-label="The pantomime horse on stage, seen from the audience"
  >
    <Shadow class="front-half" at={now.horse.front}/>
    <Shadow class="back-half" at={now.horse.hind}/>
    <PantomimeHorse now={now}/>
  </svg>
}

fn standing_at(floor: Vector) -> Text {
  "translate({point(Spot { floor }.seen())}) scale({scale_at(floor).round_to(3)})"
}

view Shadow(at: Vector, ...ellipse) {
  <ellipse ... transform={standing_at(at)} rx="58" ry="17" fill="#2a1005" opacity="0.28"/>
}

// The whole horse is first drawn fatter and dark, which leaves a line of ink round it.
view PantomimeHorse(now: Frame) {
  live shapes = anatomy.pose(now).map(sausage => (sausage.outline(), sausage.paint))

  <path
    d={@shapes.map(shape => shape.0).join("")}
    fill="#2c1219"
    stroke="#2c1219"
    stroke-width="4"
  />
  for i, shape in @shapes key i { <path d={shape.0} fill={shape.1.color}/> }
}
