// The four feet, as they look from inside the costume.
import ../drawing { between, from_above, line_through, point }
import ../footwork { Feet, Foot }
import ../rules/vector { Vector }

const sole = "M0 14C-8 14-8 6-7 0C-14-12-12-28 0-28C12-28 14-12 7 0C8 6 8 14 0 14Z"
const toe_cap = "M-11-14C-10-24-6-28 0-28C6-28 10-24 11-14Q5-19 0-14Q-5-19-11-14Z"
const heel = "M0 14C-7 14-7.5 8-7 3H7C7.5 8 7 14 0 14Z"

// The player looks down and a little forward, so what's higher is drawn further up the picture.
fn raised(foot: Foot, height: F64) -> Vector {
  from_above(foot.at) - Vector { y: foot.lift * 0.35 + height }
}

fn placed(foot: Foot, height: F64) -> Text {
  "translate({point(raised(foot, height))}) rotate({(0.0 - foot.turn).round_to(1)})"
}

pub view FrontLegs(feet: Feet) {
  <Shadow foot={feet.left}/>
  <Shadow foot={feet.right}/>
  <Leg foot={feet.left} hip_x={-13.0} class="left-leg"/>
  <Leg foot={feet.right} hip_x={13.0} class="right-leg"/>
}

view Shadow(foot: Foot) {
  <path
    d={sole}
    transform="{placed(Foot { ..foot, lift: 0.0 }, -2.0)} scale(1.12)"
    fill="#1d0d04"
    opacity="0.4"
  />
}

// A shoe is a stack of flat slices, which stays solid whichever way it's turned.
view Leg(foot: Foot, hip_x: F64, ...g) {
  ankle = raised(foot, 10.0) + from_above(Vector { y: -6.0 }.turned(foot.turn))
  hip = Vector { x: hip_x, y: -125.0 }
  cuff = ankle + (hip - ankle).unit() * 46.0
  sock = line_through([ankle, between(cuff, hip, 0.1)])

  <g ...>
    <path class="heel" d={heel} transform={placed(foot, 0.0)} fill="#8c1410"/>
    <path d={heel} transform={placed(foot, 2.5)} fill="#ee3b2a"/>
    <path d={sole} transform={placed(foot, 6.0)} fill="#e3c58f"/>
    <path d={sole} transform={placed(foot, 7.5)} fill="#14161f"/>
    <g class="upper" transform={placed(foot, 10.0)}>
      <path d={sole} fill="#2c3148"/>
      <path d={toe_cap} fill="#f8efdc"/>
      <circle cy="6" r="5.8" fill="#0c0d13"/>
    </g>
    <path d={sock} stroke="#f6e9cd" stroke-width="8.5" stroke-linecap="round"/>
    <path d={sock} stroke="#1f8a86" stroke-width="8.5" stroke-dasharray="4 4"/>
    <path d={line_through([cuff, hip])} stroke="#d8b98a" stroke-width="17"/>
    <path
      d={line_through([cuff, hip])}
      stroke="#f3dfba"
      stroke-width="20"
      stroke-dasharray="6 200"
    />
  </g>
}

pub view HindLegs(feet: Feet) {
  <Hoof foot={feet.left} hip_x={-24.0} class="left-hoof"/>
  <Hoof foot={feet.right} hip_x={24.0}/>
}

view Hoof(foot: Foot, hip_x: F64, ...g) {
  leg = line_through([raised(foot, -9.0), Vector { x: hip_x, y: 130.0 }])

  <circle transform="translate({point(from_above(foot.at))})" r="15" fill="#1d0d04" opacity="0.35"/>
  <g ... transform={placed(foot, 0.0)}>
    <path d="M-12 8C-17-20 17-20 12 8Z" fill="#3a2418" stroke="#c9a64e" stroke-width="1.5"/>
    <path
      d="M-7-5Q-4-10 1-10"
      fill="none"
      stroke="#8a6a55"
      stroke-width="1.5"
      stroke-linecap="round"
    />
  </g>
  <path d={leg} stroke="#f3dfba" stroke-width="25" stroke-linecap="round"/>
  <path d={leg} stroke="#d8b98a" stroke-width="25" stroke-dasharray="0 3 300"/>
}
