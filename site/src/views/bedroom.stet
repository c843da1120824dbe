// The scenery. A unit is a centimeter, and the floor is at 0, so anything above it has a negative
// y.

// The walls go on this far to each side, which fills a stage of any shape.
const reach = 2000

pub view Bedroom(ceiling: Int) {
  <defs>
    <radialGradient id="lamplight" gradientUnits="userSpaceOnUse" cx="0" cy="-130" r="260">
      <stop offset="0" stop-color="#564a8c"/>
      <stop offset="1" stop-color="#2a2450"/>
    </radialGradient>
  </defs>
  <rect fill="url(#lamplight)" x={-reach} y={-ceiling} width={2 * reach} height={ceiling}/>
  <rect class="skirting" x={-reach} y="-22" width={2 * reach} height="8"/>
  <rect class="floor" x={-reach} y="-14" width={2 * reach} height="200"/>
  <ellipse class="rug" cy="2" rx="84" ry="11"/>
  <ellipse class="rug-ring" cy="2" rx="68" ry="7.5"/>
  <NightWindow/>
  <Bed/>
  <Poster/>
  <Drawers/>
  <FairyLights ceiling={ceiling}/>
}

// It's drawn over the balls, so that one which goes too high fades into it.
pub view Ceiling(ceiling: Int) {
  <rect class="ceiling" x={-reach} y={-ceiling - reach} width={2 * reach} height={reach}/>
  <line class="cornice" x1={-reach} x2={reach} y1={-ceiling} y2={-ceiling}/>
}

view NightWindow() {
  <g transform="translate(-196 -180)">
    <rect class="sky" width="84" height="76" rx="2"/>
    <path class="moon" d="M 62 10 a 10 10 0 1 0 10 14 a 9 9 0 0 1 -10 -14"/>
    <path class="stars" d="M 14 14 h 0 M 30 26 h 0 M 22 48 h 0 M 52 46 h 0 M 73 50 h 0"/>
    <path
      class="roofs"
      d="M 0 76 v -12 l 12 -8 l 12 8 v 3 h 14 v -9 h 16 v 10 l 15 -9 l 15 9 v 8 z"
    />
    <path class="frame" d="M 0 0 h 84 v 76 h -84 z M 42 0 v 76 M 0 38 h 84 M -5 77 h 94"/>
    <path class="curtain" d="M -12 -6 h 24 q -2 40 -14 56 q 3 18 2 36 h -12 z"/>
    <path class="curtain" d="M 96 -6 h -24 q 2 40 14 56 q -3 18 -2 36 h 12 z"/>
  </g>
}

view Bed() {
  <g transform="translate(-286 -8)">
    <path
      class="wood"
      d="M 0 0 v -78 q 4 -6 8 0 v 44 h 176 v -22 q 4 -6 8 0 v 56 h -8 v -16 h -176 v 16 z"
    />
    <rect class="pillow" x="10" y="-60" width="40" height="16" rx="8"/>
    <rect class="pillow" x="8" y="-47" width="176" height="15" rx="4"/>
    <rect class="duvet" x="48" y="-52" width="136" height="30" rx="8"/>
    <path class="stitching" d="M 76 -50 v 26 M 104 -50 v 26 M 132 -50 v 26 M 160 -50 v 26"/>
    <g class="cat" transform="translate(138 -52)">
      <path d="M -18 0 q 0 -17 18 -17 q 15 0 18 17 z M 10 -12 l 1 -10 l 6 5 h 4 l 6 -5 l 1 10 z"/>
      <ellipse cx="19" cy="-9" rx="9.5" ry="8.5"/>
      <path class="tail" d="M -16 -3 q -10 4 -5 16"/>
      <path class="eyes" d="M 13 -9 q 2 2 4 0 M 21 -9 q 2 2 4 0"/>
    </g>
  </g>
}

view Poster() {
  <g transform="translate(118 -180) rotate(3)">
    <rect class="poster" width="46" height="60" rx="1.5"/>
    <path class="tent" d="M 23 12 l 17 20 h -3 v 18 h -28 v -18 h -3 z"/>
    <path class="poster" d="M 23 16 l 5 16 h -10 z M 23 36 l 6 14 h -12 z"/>
    <path class="tent" d="M 22.5 13 v -8 l 8 2.5 l -7 2 v 4 z"/>
  </g>
}

view Drawers() {
  <g transform="translate(120 -8)">
    <path class="wood" d="M 0 -72 h 78 v 72 h -6 v -6 h -66 v 6 h -6 z"/>
    <path class="drawer" d="M 6 -66 h 66 v 25 h -66 z M 6 -36 h 66 v 25 h -66 z"/>
    <path class="knobs" d="M 39 -53 h 0 M 39 -23 h 0"/>
    <circle class="glow" cx="58" cy="-102" r="34"/>
    <path class="wood" d="M 50 -72 l 7 -4 v -18 h 2 v 18 l 7 4 z"/>
    <path class="shade" d="M 45 -92 l 6 -20 h 14 l 6 20 z"/>
    <rect class="duvet" x="6" y="-77" width="28" height="5" rx="1"/>
    <rect class="curtain" x="9" y="-82" width="23" height="5" rx="1"/>
  </g>
}

view FairyLights(ceiling: Int) {
  for swag in -8..8 {
    // The middle is left bare, so that no bulb is taken for a ball.
    if swag == -1 or swag == 0 { continue }
    <g transform="translate({swag * 70} {-ceiling})">
      <path class="wire" d="M 0 0 q 35 26 70 0"/>
      <path class="halos" d="M 12 9.5 h 0 M 27 14.5 h 0 M 43 14.5 h 0 M 58 9.5 h 0"/>
      <path class="bulbs" d="M 12 9.5 h 0 M 27 14.5 h 0 M 43 14.5 h 0 M 58 9.5 h 0"/>
    </g>
  }
}
