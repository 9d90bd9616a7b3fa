// The parts of the theater that never move.
import ../drawing { line_through, scatter }
import ../rules/stage
import ../rules/vector { Vector }
import ./perspective { Spot }

pub view Backcloth() {
  <linearGradient id="sky" x2="0" y2="1">
    <stop offset="0" stop-color="#2f7f9a"/>
    <stop offset="0.75" stop-color="#bfe0cf"/>
  </linearGradient>
  <rect x="-640" width="1280" height="400" fill="url(#sky)"/>
  <g transform="translate(270 165)" fill="#ffd968">
    for ray in 0..12 { <path d="M-8-44L0-68L8-44Z" transform="rotate({ray * 30})"/> }
    <circle r="38"/>
    <path
      d="M-19-6q6-7 12 0M7-6q6-7 12 0M-14 11q14 14 28 0"
      fill="none"
      stroke="#c07a1e"
      stroke-width="3"
      stroke-linecap="round"
    />
  </g>
  <Cloud x={-270} y={150}/>
  <Cloud x={30} y={185}/>
  <path d="M-640 300Q-330 200-90 290T330 270T640 300V400H-640Z" fill="#7fb277"/>
  <g transform="translate(50 314) scale(0.85)">
    <path d="M-22 0L-13-58H13L22 0Z" fill="#e9dcc0"/>
    <path d="M-17-57L0-76L17-57ZM-5 0v-16h10v16Z" fill="#a8412c"/>
    <path d="M-32-88L32-24M32-88L-32-24" stroke="#6b4a32" stroke-width="7"/>
  </g>
  <path d="M-640 340Q-300 375-20 322T640 345V400H-640Z" fill="#54935c"/>
  <path d="M-640 372H640M-640 387H640" stroke="#a9c79a" stroke-width="4"/>
  <path d="M-640 380H640" stroke="#bcd4ab" stroke-width="38" stroke-dasharray="7 27"/>
}

view Cloud(x: Int, y: Int) {
  <g transform="translate({x} {y})">
    <path d="M-30-200V0M34-200V0" stroke="#ffffff" stroke-opacity="0.35"/>
    <path
      d="M-52 14a17 17 0 0 1 4-33a27 27 0 0 1 50-9a22 22 0 0 1 38 9a17 17 0 0 1 8 33Z"
      fill="#e8f3ee"
    />
  </g>
}

pub view StageFloor() {
  for row in 0..15 {
    (near, far) = (row_edge(row), row_edge(row + 1))
    <rect
      x="-640"
      y={far}
      width="1280"
      height={near - far}
      fill="hsl(27 46% {(42.0 - F64(row) * 0.8 + scatter(row) * 4.0).round()}%)"
      stroke="#4a2810"
      stroke-width="0.8"
    />
    joints = List.filled_by(5, i => joint(row, F64(i * 300 + row * 117 % 300 - 750)))
    <path d={joints.join("")} stroke="#4a2810" stroke-width="0.8"/>
  }
}

fn row_edge(row: Int) -> F64 { on_row(row, 0.0).y }

fn joint(row: Int, x: F64) -> Text { line_through([on_row(row, x), on_row(row + 1, x)]) }

fn on_row(row: Int, x: F64) -> Vector {
  Spot { floor: Vector { x, y: F64(row) * stage.depth / 15.0 } }.seen()
}

// A painted tree, of the kind that hides the wings.
pub view Tree(...g) {
  <g ...>
    <path d="M-16 0Q4-90-8-260H160V0Z" fill="#4b2c1a"/>
    <path
      d="M22-20Q30-120 20-240M60-10Q52-110 64-240"
      fill="none"
      stroke="#351d10"
      stroke-width="5"
    />
    <path
      d="M160-225H10a48 48 0 0 1-52-70a52 52 0 0 1-14-92a60 60 0 0 1-10-110V-620H160Z"
      fill="#27603f"
      stroke="#17402b"
      stroke-width="5"
    />
    <path
      d="M-34 2a26 26 0 0 1 28-40a34 34 0 0 1 60-4H160V2Z"
      fill="#357549"
      stroke="#17402b"
      stroke-width="4"
    />
  </g>
}

pub view Proscenium() {
  <linearGradient id="velvet" gradientUnits="userSpaceOnUse" x2="17" spreadMethod="reflect">
    <stop offset="0" stop-color="#620c17"/>
    <stop offset="1" stop-color="#b0202a"/>
  </linearGradient>
  for side in [-1, 1] {
    <g transform="scale({side} 1)">
      <path
        d="M640 0H490Q510 270 604 400Q572 480 574 600H640Z"
        fill="url(#velvet)"
        stroke="#3d0710"
        stroke-width="3"
      />
      <path
        d="M600 398q20 14 44 0M604 404v36"
        fill="none"
        stroke="#e9b949"
        stroke-width="7"
        stroke-linecap="round"
      />
    </g>
  }
  for swag in -3..=3 {
    <g transform="translate({swag * 190} 0)" fill="none">
      <path d="M-105 0V26Q0 116 105 26V0Z" fill="#921622" stroke="#e9b949" stroke-width="5"/>
      <path d="M-92 16Q0 88 92 16M-74 8Q0 56 74 8" stroke="#620c17" stroke-width="5"/>
    </g>
  }
  <rect x="-640" width="1280" height="12" fill="#c9962f"/>
  <Footlights/>
}

view Footlights() {
  <radialGradient id="glow">
    <stop offset="0" stop-color="#ffeaa8" stop-opacity="0.75"/>
    <stop offset="1" stop-color="#ffeaa8" stop-opacity="0"/>
  </radialGradient>
  for lamp in -5..=5 {
    <ellipse cx={lamp * 104} cy="588" rx="52" ry="36" fill="url(#glow)"/>
  }
  <rect x="-640" y="590" width="1280" height="130" fill="#4d1a22"/>
  <path d="M-640 593H640" stroke="#c9962f" stroke-width="6"/>
  for lamp in -5..=5 {
    <path d="M{lamp * 104 - 14} 591a14 13 0 0 1 28 0Z" fill="#8a6420"/>
  }
}
