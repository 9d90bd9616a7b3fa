// The things that can be knocked over. Each is drawn in centimeters, standing on the origin.
import ../rules/stage { PropKind }

const falling_ticks = 24

pub view PropFigure(kind: PropKind, ticks_since_fall: Int?) {
  share = F64(min(ticks_since_fall else 0, falling_ticks)) / F64(falling_ticks)

  <ellipse rx="44" ry="12" fill="#2a1005" opacity="0.28"/>
  <g
    class="prop-{kind.name}"
    transform="translate(0 {(share * -22.0).round()}) rotate({(share * share * 88.0).round()})"
    stroke="#2c1219"
    stroke-width="2.5"
    stroke-linejoin="round"
    stroke-linecap="round"
  >
    match kind {
      :churn => <Churn/>
      :beanstalk => <Beanstalk/>
      :cake => <Cake/>
      :dame => <Dame/>
    }
  </g>
}

view Churn() {
  <path d="M-26 0V-54L-14-74V-86H14V-74L26-54V0Q0 8-26 0Z" fill="#b9c4cc"/>
  <path d="M-19-86q19-15 38 0Z" fill="#8d9aa5"/>
  <path d="M-26-52q26 7 52 0M-26-10q26 7 52 0M-20-66q-18-2-7 16M20-66q18-2 7 16" fill="none"/>
  <path d="M-16-42v24" stroke="#ffffff" stroke-width="4"/>
}

view Beanstalk() {
  <path d="M0-30q-20-35 0-70t0-70t0-70q14-26-8-26" fill="none" stroke-width="14"/>
  <path d="M0-30q-20-35 0-70t0-70t0-70q14-26-8-26" fill="none" stroke="#8fcf4a" stroke-width="9"/>
  for leaf in 0..6 {
    <path
      d="M0 0Q20-34 56-14Q32 16 0 0Z"
      transform="translate(0 {-66 - leaf * 33}) scale({leaf % 2 * 2 - 1} 1)"
      fill="#a5dc58"
    />
  }
  <path d="M-22 0L-29-38H29L22 0Z" fill="#c4622f"/>
}

view Cake() {
  <path d="M-22 0L0-14L22 0M0-14V-50M-44-52H44" fill="none" stroke-width="6"/>
  for tier in 0..3 {
    (half, top) = (36 - tier * 10, -80 - tier * 24)
    <rect x={-half} y={top} width={half * 2} height="24" rx="4" fill="#fff6ee"/>
    <path
      d="M{6 - half} {top + 8}H{half - 4}"
      stroke="#f27ba5"
      stroke-width="6"
      stroke-dasharray="0 10"
    />
  }
  <circle cy="-135" r="7" fill="#d9321f"/>
}

view Dame() {
  <path d="M-13-40V-4h-12M13-40V-4h12" fill="none" stroke="#d9321f" stroke-width="9"/>
  <path
    d="M-20-138L-48-114L-22-98M20-138L48-114L22-98"
    fill="none"
    stroke="#f2bd98"
    stroke-width="10"
  />
  <path
    d="M-52-32Q-48-84-19-98Q-34-130-18-146H18Q34-130 19-98Q48-84 52-32Q0-16-52-32Z"
    fill="#c73d9a"
  />
  <path d="M-17-98H17Q32-50 0-46Q-32-50-17-98Z" fill="#fff6ee"/>
  <path
    d="M-38-44h0M38-44h0M-32-68h0M32-68h0M-10-122h0M10-122h0"
    stroke="#ffd968"
    stroke-width="9"
  />
  <path
    d="M-18-154a14 14 0 0 1-6-26a15 15 0 0 1 10-22a14 14 0 0 1 28 0a15 15 0 0 1 10 22a14 14 0 0 1-6 26Z"
    fill="#f58220"
  />
  <circle cy="-163" r="18" fill="#f2bd98"/>
  <path d="M-6-168h0M6-168h0" stroke-width="4.5"/>
  <path d="M-11-159h0M11-159h0M-2-153h4" stroke="#d9321f" stroke-width="6"/>
}
