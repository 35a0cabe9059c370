// A drawing of each kind of part, standing on the origin. Each is drawn evenly about its own
// balance point, so that its looks can mislead about its weight but never about where that weight
// is.
import ../rules/load { Kind }

pub view Equipment(kind: Kind) {
  <g class="equipment {kind.name}">
    match kind {
      :frame => {}
      :empty_tank => <EmptyTank/>
      :full_tank => <FullTank/>
      :motor => <Motor/>
      :pump => <Pump/>
      :pipes => <Pipes/>
      :cabinet => <Cabinet/>
      :gearbox => <Gearbox/>
      :valve_block => <ValveBlock/>
      :ballast => <Ballast/>
    }
  </g>
}

// How far above the skid's floor the drawing reaches.
pub table drawn_height(kind: Kind) -> Int {
  :frame                   => 0
  :empty_tank              => 108
  :full_tank or :cabinet   => 116
  :pipes                   => 112
  :motor or :pump          => 84
  :gearbox or :valve_block => 44
  :ballast                 => 34
}

view EmptyTank() {
  <path class="steel" d="M -52 0 l 6 -20 h 16 l 6 20 z M 24 0 l 6 -20 h 16 l 6 20 z"/>
  <path class="steel" d="M -12 -96 v -7 h -4 v -5 h 32 v 5 h -4 v 7 z"/>
  <rect class="body" x="-70" y="-98" width="140" height="88" rx="34"/>
  <path class="seam" d="M -38 -98 v 88 M 38 -98 v 88"/>
  <path class="shine" d="M -30 -84 h 60"/>
}

view FullTank() {
  <path
    class="steel"
    d="M -36 0 v -24 h 8 v 24 z M 28 0 v -24 h 8 v 24 z M -8 -110 v -6 h 16 v 6 z"
  />
  <rect class="body" x="-42" y="-111" width="84" height="99" rx="22"/>
  <path class="seam" d="M -42 -91 h 84 M -42 -32 h 84"/>
  <rect class="dark" x="-6" y="-88" width="12" height="50" rx="4"/>
  <rect class="liquid" x="-3" y="-82" width="6" height="41" rx="2"/>
}

view Motor() {
  <path class="steel" d="M -40 0 l 6 -14 h 68 l 6 14 z M -14 -70 v -14 h 28 v 14 z"/>
  <rect class="steel" x="-52" y="-62" width="104" height="44" rx="9"/>
  <rect class="body" x="-40" y="-72" width="80" height="62" rx="7"/>
  <path
    class="seam"
    d="M -32 -61 h 64 M -32 -51 h 64 M -32 -41 h 64 M -32 -31 h 64 M -32 -21 h 64"
  />
}

view Pump() {
  <path
    class="steel"
    d="M -30 0 l 10 -16 h 40 l 10 16 z M -9 -64 v -14 h -6 v -6 h 30 v 6 h -6 v 14 z"
  />
  <path class="steel" d="M -42 -53 h 6 v 6 h 72 v -6 h 6 v 30 h -6 v -6 h -72 v 6 h -6 z"/>
  <circle class="body" cy="-38" r="30"/>
  <circle class="bolts" cy="-38" r="21"/>
  <circle class="dark" cy="-38" r="9"/>
}

view Pipes() {
  <path class="pipe-edge" d="M -37 0 v -82 q 0 -22 22 -22 h 30 q 22 0 22 22 v 82 M -37 -42 h 74"/>
  <path class="pipe" d="M -37 0 v -82 q 0 -22 22 -22 h 30 q 22 0 22 22 v 82 M -37 -42 h 74"/>
  for x in [-48, 26] {
    for y in [-6, -72] { <rect class="steel" x={x} y={y} width="22" height="6"/> }
  }
  <path class="steel" d="M -11 -53 l 22 22 v -22 l -22 22 z M -2 -44 v -20 h 4 v 20 z"/>
  <rect class="handwheel" x="-13" y="-69" width="26" height="6" rx="3"/>
}

view Cabinet() {
  <rect class="steel" x="-36" y="-8" width="72" height="8"/>
  <rect class="body" x="-40" y="-116" width="80" height="108" rx="4"/>
  <rect class="dark" x="-28" y="-107" width="56" height="22" rx="2"/>
  <circle class="liquid" cx="-14" cy="-96" r="4"/>
  <circle class="handwheel" cx="14" cy="-96" r="4"/>
  <path class="seam" d="M 0 -80 v 72 M -30 -30 h 20 M -30 -22 h 20 M 10 -30 h 20 M 10 -22 h 20"/>
}

view Gearbox() {
  <path class="body" d="M -22 0 v -6 h 3 v -26 l 10 -10 h 18 l 10 10 v 26 h 3 v 6 z"/>
  <circle class="bolts" cy="-21" r="12"/>
  <circle class="dark" cy="-21" r="5"/>
}

view ValveBlock() {
  <path class="steel" d="M -14 -34 v -9 h 8 v 9 z M 6 -34 v -9 h 8 v 9 z"/>
  <rect class="body" x="-19" y="-35" width="38" height="35" rx="2"/>
  for x in [-8, 8] {
    for y in [-25, -10] { <circle class="dark" cx={x} cy={y} r="4"/> }
  }
}

view Ballast() {
  for y in [-10, -20, -30] {
    <rect class="body" x="-21" y={y} width="42" height="10" rx="2"/>
  }
  <rect class="steel" x="-4" y="-34" width="8" height="34"/>
}
