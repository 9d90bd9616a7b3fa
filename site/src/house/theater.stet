// A frame as the audience saw it.
import ../drawing { line_through, point, scatter }
import ../rules/frame { Event, Frame }
import ../rules/stage
import ../rules/vector { Vector }
import ./anatomy
import ./audience { Audience }
import ./perspective { Spot, scale_at }
import ./props { PropFigure }
import ./scenery { Backcloth, Proscenium, StageFloor, Tree }

pub view Theater(now: Frame, latest: Event?) {
  <svg
    class="theater"
    viewBox="-640 0 1280 720"
    role="img"
    aria-label="The pantomime horse on stage, seen from the audience"
  >
    <Backcloth/>
    <StageFloor/>
    <Wings/>
    if now.next_mark() is some(mark) { <Spotlight at={mark}/> }
    <Shadow class="front-half" at={now.horse.front}/>
    <Shadow class="back-half" at={now.horse.hind}/>
    <Props now={now} are_upstage={true}/>
    <PantomimeHorse now={now}/>
    <Props now={now} are_upstage={false}/>
    <Proscenium/>
    if now.mind.routine == :bow and now.mind.is_committed() {
      <Roses at={now.horse.front} progress={now.mind.progress()}/>
    }
    <Audience tick={now.tick} latest={latest}/>
  </svg>
}

fn standing_at(floor: Vector) -> Text {
  "translate({point(Spot { floor }.seen())}) scale({scale_at(floor).round_to(3)})"
}

view Shadow(at: Vector, ...ellipse) {
  <ellipse ... transform={standing_at(at)} rx="58" ry="17" fill="#2a1005" opacity="0.28"/>
}

// The whole horse is first drawn fatter and dark, which leaves a line of ink round it.
view PantomimeHorse(now: Frame) {
  live shapes = anatomy.pose(now).map(sausage => (sausage.outline(), sausage.paint))

  <g class="horse">
    <path
      d={@shapes.map(shape => shape.0).join("")}
      fill="#2c1219"
      stroke="#2c1219"
      stroke-width="4"
    />
    for i, shape in @shapes key i { <path d={shape.0} fill={shape.1.color}/> }
  </g>
}

view Wings() {
  for side in [-1, 1] {
    <g transform="scale({side} 1)">
      for y in [640, 430, 220] {
        <Tree transform={standing_at(Vector { x: stage.half_width + 40.0, y: F64(y) })}/>
      }
    </g>
  }
}

// The spotlight waits on the next mark, whether or not the horse ever gets there.
view Spotlight(at: Vector) {
  pool = Spot { floor: at }.seen()
  reach = Vector { x: stage.mark_radius * scale_at(at) }

  <path
    d={line_through([pool - reach, Vector { x: pool.x * 0.5, y: -80.0 }, pool + reach])}
    fill="#fff6c8"
    opacity="0.2"
  />
  <ellipse
    class="spotlight"
    transform={standing_at(at)}
    rx={stage.mark_radius}
    ry="28"
    fill="#fff0b0"
    opacity="0.6"
  />
}

// The props on one side of the horse: either further from the audience than it is, or nearer.
view Props(now: Frame, are_upstage: Bool) {
  horse_y = (now.horse.front.y + now.horse.hind.y) / 2.0

  for prop in now.show.props() {
    if (prop.at.y > horse_y) != are_upstage { continue }
    <g transform={standing_at(prop.at)}>
      <PropFigure kind={prop.kind} ticks_since_fall={now.ticks_since_fall(prop.kind)}/>
    </g>
  }
}

// They're thrown from the seats during the bow, and have all landed by its end.
view Roses(at: Vector, progress: F64) {
  for rose in 0..14 {
    flight = (progress * 2.0 - scatter(rose) * 0.9).clamp(0.0, 1.0)
    seat = Spot { floor: Vector { x: F64(rose * 70 - 455), y: -280.0 } }
    landing = Spot {
      floor: stage.kept_within(
        at + Vector { x: F64(rose * 28 - 182), y: -40.0 - scatter(rose + 30) * 110.0 },
        30.0,
      ),
    }
    place = seat.toward(landing, flight).moved(0.0, up: flight * (1.0 - flight) * 900.0)
    <g
      class="rose"
      transform="translate({point(place.seen())}) rotate({(flight * 500.0).round() + F64(rose * 47)})"
    >
      <path d="M0 0H24M12 0l6-6" stroke="#2f7a3c" stroke-width="3"/>
      <circle r="7" fill="#e0243a" stroke="#8c1020" stroke-width="2"/>
    </g>
  }
}
