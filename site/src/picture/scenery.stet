// The backdrop. It's drawn far wider than the picture's own box, so that it fills any window.
import ../rules/job { Headroom }
import ../rules/load { eye_height }
import ../wording

pub view Seascape() {
  <g class="seascape">
    <defs>
      <linearGradient id="sky" x1="0" y1="0" x2="0" y2="1">
        <stop offset="0" stop-color="#10263d"/>
        <stop offset="0.6" stop-color="#2f5675"/>
        <stop offset="0.9" stop-color="#6f8794"/>
        <stop offset="1" stop-color="#b9a58f"/>
      </linearGradient>
      <linearGradient id="sea" x1="0" y1="0" x2="0" y2="1">
        <stop offset="0" stop-color="#2c4c60"/>
        <stop offset="1" stop-color="#122838"/>
      </linearGradient>
      <pattern id="waves" width="170" height="46" patternUnits="userSpaceOnUse">
        <path class="wave" d="M 8 12 q 14 -5 28 0 t 28 0 M 96 35 q 12 -4 24 0 t 24 0"/>
      </pattern>
    </defs>
    <rect x="-1500" y="-1500" width="3000" height="910" fill="#10263d"/>
    <rect x="-1500" y="-600" width="3000" height="370" fill="url(#sky)"/>
    <path
      class="cloud"
      d="M -560 -430 h 250 M -480 -410 h 290 M 170 -500 h 240 M 260 -480 h 290 M 300 -350 h 330"
    />
    <Platform x={-385}/>
    for x in [330, 395, 470, 560] { <Turbine x={x}/> }
    <rect x="-1500" y="-230" width="3000" height="800" fill="url(#sea)"/>
    <rect x="-1500" y="-226" width="3000" height="800" fill="url(#waves)"/>
  </g>
}

view Platform(x: Int) {
  <g class="distant" transform="translate({x} -230)">
    <path d="M -34 0 l 5 -30 M 34 0 l -5 -30 M 0 0 v -30 M -34 0 l 34 -30 l 34 30 M 40 -42 l 26 -34"/>
    <path class="solid" d="M -46 -30 h 90 v -13 h -22 v -11 h -52 v 6 h -26 v 4 h 10 z"/>
    <path d="M -8 -54 l 7 -46 l 7 46 M -5 -72 h 8"/>
    <path class="flare" d="M 66 -77 q -4 -8 5 -15 q 3 10 -5 15"/>
  </g>
}

view Turbine(x: Int) {
  <g class="distant" transform="translate({x} -230)">
    <path d="M 0 0 v -44"/>
    <path d="M 0 0 v -24 M 0 0 l 21 12 M 0 0 l -21 12" transform="translate(0 -44) rotate({x})"/>
  </g>
}

// The deck's surface is at y = 0.
pub view Deck() {
  <g class="deck">
    <defs>
      <pattern id="stanchions" width="150" height="110" patternUnits="userSpaceOnUse">
        <rect x="73" width="4" height="110"/>
      </pattern>
    </defs>
    <g class="handrail">
      <rect x="-3000" y="-110" width="6000" height="110" fill="url(#stanchions)"/>
      <path d="M -3000 -110 h 6000 M -3000 -58 h 6000"/>
    </g>
    <rect class="plating" x="-3000" width="6000" height="900"/>
    <path class="edge" d="M -3000 1.5 h 6000"/>
  </g>
}

// A scale that's painted on the deck, with a mark for every half meter.
pub view Ruler() {
  <g class="ruler">
    for step in -4..=4 {
      <path d="M {step * 50} 3 v {if step % 2 == 0 { 12 } else { 7 }}"/>
      if step % 2 == 0 {
        <text x={step * 50} y="31">
          if step == 0 { "0" } else { "{step.abs() / 2} m" }
        </text>
      }
    }
  </g>
}

// The highest that the bowl of the hook may be while the load is on the deck.
pub view HeadroomMark(headroom: Headroom) {
  <g class="headroom" transform="translate(0 {-eye_height - headroom})">
    <path d="M -3000 0 h 6000"/>
    <text x="-304" y="-27">"Headroom"</text>
    <text x="-304" y="-8">{wording.meters(F64(headroom))}</text>
  </g>
}
