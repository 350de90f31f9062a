.string { stroke: var(--ink); stroke-width: 1; }
.tag circle { fill: var(--role); stroke: var(--ink); }
.tag text { fill: var(--on-role, white); font-weight: 700; text-anchor: middle; }
.tag.dim circle { fill: color-mix(in srgb, var(--role) 25%, white); stroke: #b9b0a4; }
.tag.dim text { fill: #746b63; }
