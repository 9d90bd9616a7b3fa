// The rows in front of ours, who react to whatever has just happened.
import ../drawing { scatter }
import ../rules/frame { Event }

type Mood = watching | clapping | laughing

table mood_after(event: Event) -> Mood {
  :danced(_) or :hit_mark(_)                         => :clapping
  :fumbled(_) or :toppled(_) or :bumped(_) or :split => :laughing
  :talked_out_of(_) or :lost_stitch                  => :watching
}

pub view Audience(tick: Int, latest: Event?) {
  live mood = latest.map(mood_after) else Mood.watching

  <g class="audience {@mood.name}" fill="#150a0d" stroke="#150a0d" stroke-linecap="round">
    for seat in 0..15 { <Spectator seat={seat} tick={tick} mood={@mood}/> }
  </g>
}

view Spectator(seat: Int, tick: Int, mood: Mood) {
  shake = (F64(tick) * (0.3 + scatter(seat) * 0.15) + F64(seat)).sin()
  y = 668.0 + scatter(seat + 20) * 22.0 + (if mood == :laughing { shake * 5.0 } else { 0.0 })

  <g transform="translate({seat * 88 - 616} {y.round()})">
    <ellipse rx="21" ry="24"/>
    <path d="M-46 70Q-46 22 0 20Q46 22 46 70Z{headwear(seat % 6)}"/>
    if mood == :clapping and seat % 3 != 1 {
      apart = (13.0 + shake * 8.0).round()
      <path
        d="M-34 40L-38-14L{-apart} -54M34 40L38-14L{apart} -54"
        fill="none"
        stroke-width="12"
        stroke-linejoin="round"
      />
    }
    if mood == :laughing and seat % 2 == 0 {
      <text
        x="22"
        y="-30"
        transform="rotate({seat % 3 * 9 - 12})"
        fill="#ffd968"
        stroke="none"
        font-size="22"
        font-weight="bold"
      >
        "Ha!"
      </text>
    }
  </g>
}

table headwear(style: Int) -> Str {
  0    => "M-30-12v-6h11v-32h38v32h11v6Z"
  2    => "M0-20a12 12 0 1 1 1 0Z"
  3    => "M-29-10v-5h8a21 21 0 0 1 42 0h8v5Z"
  5    => "M-18-14l-3-26l12 10l9-15l9 15l12-10l-3 26Z"
  else => ""
}
