// The workshop's walls and floor. Like the living room's, they run far past the view.

pub view Shed() {
  <defs>
    <pattern id="pegboard" width="14" height="14" patternUnits="userSpaceOnUse">
      <circle class="hole" cx="7" cy="7" r="1"/>
    </pattern>
    <pattern id="tape" width="24" height="10" y="-30" patternUnits="userSpaceOnUse">
      <path class="stripe" d="M 0 10 L 10 0 h 12 L 12 10 Z"/>
    </pattern>
  </defs>
  <rect class="board" x="-900" y="-1300" width="1800" height="1280"/>
  <rect fill="url(#pegboard)" x="-900" y="-1300" width="1800" height="1280"/>
  <rect class="concrete" x="-900" y="-20" width="1800" height="400"/>
  <rect class="tape" x="-900" y="-30" width="1800" height="10"/>
  <rect fill="url(#tape)" x="-900" y="-30" width="1800" height="10"/>
  <g class="tools" transform="translate(-176 -246)">
    <path d="M 0 0 h 18 v 8 h -6 v 34 h -6 v -34 h -6 Z"/>
    <path d="M 26 0 h 11 v 12 h -1 l -4 34 h -6 Z"/>
    <path d="M 45 0 h 4 v 6 h 5 v -6 h 4 v 10 l -4 3 v 26 h -5 v -26 l -4 -3 Z"/>
  </g>
  <path class="shelf" d="M 130 -212 h 56 v 4 h -56 Z M 138 -208 v 9 l 8 -9 M 178 -208 v 9 l -8 -9"/>
}
