.pale { fill: #fffaf0; opacity: 0.62; }
.deep { fill: color-mix(in srgb, var(--paint) 78%, var(--ink)); opacity: 0.7; }
.pupil { fill: var(--ink); }
.glint { stroke: var(--paint); stroke-width: 4; stroke-linecap: round; opacity: 0.6; }
