// The living room. Its wall and floor run far past the view, so that they fill a window of any
// shape.

// `darkness` runs from 0 at dusk to 1 at midnight.
pub view Room(darkness: F64) {
  <defs>
    <pattern id="wallpaper" width="28" height="32" patternUnits="userSpaceOnUse">
      <path class="sprig" d="M 7 11 q -3 -3 0 -6 q 3 3 0 6 M 21 27 q -3 -3 0 -6 q 3 3 0 6"/>
    </pattern>
    <radialGradient id="lamplight" gradientUnits="userSpaceOnUse" cx="0" cy="-130" r="330">
      <stop offset="0.35" stop-color="#3b2a4a" stop-opacity="0"/>
      <stop offset="1" stop-color="#3b2a4a" stop-opacity={0.16 + 0.3 * darkness}/>
    </radialGradient>
  </defs>
  <rect class="wall" x="-900" y="-1300" width="1800" height="1280"/>
  <rect fill="url(#wallpaper)" x="-900" y="-1300" width="1800" height="1280"/>
  <rect class="floor" x="-900" y="-20" width="1800" height="400"/>
  <path class="boards" d="M -900 -8 h 1800 M -900 8 h 1800 M -900 28 h 1800 M -900 54 h 1800"/>
  <rect class="skirting" x="-900" y="-30" width="1800" height="10"/>
  <ellipse class="rug" cy="6" rx="182" ry="19"/>
  <ellipse class="rug-trim" cy="6" rx="173" ry="15"/>
  <rect fill="url(#lamplight)" x="-900" y="-1300" width="1800" height="1700"/>
}

pub view NightWindow(darkness: F64) {
  <g transform="translate(150 -242)">
    <rect class="dusk" x="-28" y="-30" width="56" height="60"/>
    <rect class="night" x="-28" y="-30" width="56" height="60" opacity={0.25 + 0.75 * darkness}/>
    <path
      class="stars"
      d="M -19 -21 h 0 M -8 -11 h 0 M 21 -23 h 0 M -21 7 h 0 M 7 -24 h 0"
      opacity={darkness}
    />
    <path
      class="moon"
      d="M 14 -6 a 6 6 0 1 0 5 9 a 5.5 5.5 0 0 1 -5 -9"
      transform="translate(0 {12.0 - 24.0 * darkness})"
    />
    <path class="roofs" d="M -28 30 v -10 l 9 -6 l 9 6 v 4 h 8 v -7 h 12 v 6 l 9 -5 l 9 5 v 7 Z"/>
    <path class="sash" d="M -28 -30 h 56 v 60 h -56 Z M 0 -30 v 60 M -28 0 h 56 M -33 31 h 66"/>
  </g>
}

// It hangs straighter as the evening goes better.
pub view Photograph(warmth: F64) {
  <g transform="translate(-150 -250)">
    <g class="photograph" style.rotate="{16.0 * (1.0 - warmth)}deg">
      <path class="cord" d="M -12 12 L 0 0 L 12 12"/>
      <rect class="mount" x="-21" y="12" width="42" height="33" rx="1"/>
      <path class="you" d="M -14 42 q 0 -11 8 -11 t 8 11 Z"/>
      <path class="them" d="M -2 42 q 0 -11 8 -11 t 8 11 Z"/>
      <circle class="your-face" cx="-5" cy="26" r="5"/>
      <circle class="their-face" cx="5" cy="25.5" r="5"/>
    </g>
    <circle class="nail" r="1.2"/>
  </g>
}

pub view Lamp() {
  <path class="cord" d="M 0 -1300 V -284"/>
  <circle class="bulb" cy="-268" r="6"/>
  <path class="shade" d="M -24 -268 q 2 -18 24 -18 t 24 18 Z"/>
}
