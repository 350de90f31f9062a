.wall { fill: #f6e8d0; }
.sprig { fill: #ecd9b9; }
.floor { fill: #c79868; }
.boards { stroke: #b5855a; stroke-width: 0.8; }
.skirting { fill: #fffaf0; }
.rug { fill: #e9dcc4; }
.rug-trim { fill: none; stroke: #c4705a; stroke-width: 1.2; stroke-dasharray: 5 3; }

.dusk { fill: #f7b587; }
.night { fill: #27305c; }
.stars { stroke: #fffaf0; stroke-width: 1.4; stroke-linecap: round; }
.moon { fill: #fff1bf; }
.roofs { fill: #1f2440; }
.sash { fill: none; stroke: #fffaf0; stroke-width: 3; stroke-linecap: round; stroke-linejoin: round; }

.photograph { transition: rotate 1.2s cubic-bezier(0.3, 1.8, 0.5, 1); }
.cord { fill: none; stroke: var(--ink); stroke-width: 0.8; }
.nail { fill: var(--ink); }
.mount { fill: #dfeaea; stroke: #7a5638; stroke-width: 3; }
.you { fill: var(--your-top); }
.them { fill: var(--their-top); }
.your-face { fill: var(--your-skin); }
.their-face { fill: var(--their-skin); }

.bulb { fill: #fff1bf; filter: drop-shadow(0 3px 7px #ffd76a); }
.shade { fill: #3f6b66; }
