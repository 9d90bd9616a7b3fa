// The boards and their chalk marks, drawn from above in the stage's own centimeters.
import ../drawing { from_above, line_through, point, scatter }
import ../rules/frame { Frame }
import ../rules/stage { Edge, Prop }
import ../rules/vector { Vector }

const board_width = 22
const board_length = 280
const arrow_spacing = 56.0

// How far the pink chalk is from the trouble that it warns of.
const warning_distance = 50.0

pub view Floor(now: Frame) {
  <Boards/>
  <g class="chalk">
    <EdgeWarnings/>
    // A mark is hit almost as it comes into sight, so it stays on the floor until the next one is.
    if now.show.marks().get(now.marks_hit - 1) is some(mark) {
      <Mark class="hit" at={mark} number={now.marks_hit}/>
    }
    if now.next_mark() is some(mark) {
      <path class="arrows" d={arrows(now.horse.hind, mark, now.standing_props())}/>
      <Mark class="next" at={mark} number={now.marks_hit + 1}/>
    }
    for prop in now.standing_props() { <PropWarning prop={prop}/> }
  </g>
}

view Boards() {
  for row in -4..34 {
    for column in -3..3 { <Board row={row} column={column}/> }
  }
}

view Board(row: Int, column: Int) {
  shade = scatter(row * 7 + column + 40)
  x = column * board_length + (row * 117).floor_mod(board_length) - 140

  <g transform="translate({x} {-(row + 1) * board_width})">
    <rect
      width={board_length}
      height={board_width}
      fill="hsl({(24.0 + shade * 5.0).round()} 44% {(31.0 + shade * 9.0).round()}%)"
      stroke="#2e1809"
      stroke-width="0.9"
    />
    <path
      class="grain"
      d="M8 6q60 {(shade * 8.0 - 4.0).round()} 130 0t130 1M20 15q50 {(3.0 - shade * 7.0).round()} 110 1t140-2M{(40.0 + shade * 180.0).round()} 11q6-4 13 0q-6 4-13 0"
    />
    <path class="nails" d="M5 6h0M5 16h0M275 6h0M275 16h0"/>
  </g>
}

// The arrows lie on a fixed grid, of which only the part that's near the player is drawn.
fn arrows(near: Vector, mark: Vector, props: [Prop]) -> Text {
  middle = Vector { x: (near.x / arrow_spacing).round(), y: (near.y / arrow_spacing).round() }
  var path = ""
  for row in -5..=5 {
    for column in -5..=5 {
      place = (middle + Vector { x: F64(column), y: F64(row) }) * arrow_spacing
      is_clear =
        props.all(prop => prop.at.distance_to(place) > stage.prop_radius + warning_distance)
      if is_clear and place.distance_to(mark) > stage.mark_radius + 12.0 {
        path.add(arrow(place, mark))
      }
    }
  }

  path
}

fn arrow(place: Vector, mark: Vector) -> Text {
  half = (mark - place).unit() * 9.0
  tip = place + half
  shaft = [place - half, tip]
  head = [tip - half.turned(38.0) * 0.8, tip, tip - half.turned(-32.0) * 0.85]
  line_through(shaft.map(from_above)) + line_through(head.map(from_above))
}

expect arrow(Vector { x: 10.0, y: 50.0 }, Vector { x: 10.0, y: 400.0 })
  .starts_with("M10 -41L10 -59M")

view Mark(at: Vector, number: Int, ...g) {
  star = List.filled_by(
    11,
    i => Vector { y: if i % 2 == 0 { -62.0 } else { -27.0 } }.turned(F64(i) * 36.0),
  )

  <g class="mark" ... transform="translate({point(from_above(at))})">
    <circle r={stage.mark_radius}/>
    <path d={line_through(star)}/>
    <text y="10">"{number}"</text>
  </g>
}

view PropWarning(prop: Prop) {
  radius = stage.prop_radius + warning_distance

  <g class="hazard" transform="translate({point(from_above(prop.at))})">
    <circle r={radius} stroke-dasharray="9 6"/>
    <circle class="hatching" r={stage.prop_radius - 8.0}/>
    <path d="M-14-14L14 14M14-14L-14 14"/>
    for side in 0..5 {
      <text y={radius - 14.0} transform="rotate({side * 72})">{prop.kind.label}</text>
    }
  </g>
}

view EdgeWarnings() {
  (across, deep) = (stage.half_width - stage.margin, stage.depth / 2.0 - stage.margin)

  <g class="hazard edges" transform="translate(0 {-stage.depth / 2.0})">
    <EdgeWarning edge={:backcloth} degrees={0} distance={deep} half_length={across}/>
    <EdgeWarning edge={:wings} degrees={90} distance={across} half_length={deep}/>
    <EdgeWarning edge={:pit} degrees={180} distance={deep} half_length={across}/>
    <EdgeWarning edge={:wings} degrees={270} distance={across} half_length={deep}/>
  </g>
}

// Its words are the right way up for a horse that's heading for the edge.
view EdgeWarning(edge: Edge, degrees: Int, distance: F64, half_length: F64) {
  words = (half_length / 120.0).to_int_clamped()

  <g class="edge-{edge.name}" transform="rotate({degrees}) translate(0 {-distance})">
    <path class="hatching" d="M{-half_length} -10H{half_length}"/>
    <path d="M{-half_length} -2H{half_length}"/>
    for i in -words..=words { <text x={i * 120} y="14">{edge.label}</text> }
  </g>
}
