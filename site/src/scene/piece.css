.panel { fill: color-mix(in srgb, var(--paint) 68%, #fffaf0); }
.shaded .panel { fill: color-mix(in srgb, var(--paint) 52%, #fffaf0); }

.bar { --wood: #dba968; fill: none; stroke-linecap: round; }
.brace { --wood: var(--role, var(--brace)); }
.brace .wood { animation: land 0.5s ease-out; }
.carried { --wood: #d5e5f7; }
.carried .edge { stroke: var(--brace); }
.edge { stroke: var(--ink); stroke-width: 5.8; }
.wood { stroke: var(--wood); stroke-width: 3.9; }
.glow { stroke: var(--lit); stroke-width: 12; }
.bar.dim { opacity: 0.22; }

.bracket { fill: #6d7480; stroke: var(--ink); stroke-linejoin: round; }
.pin { fill: #fffaf0; stroke: var(--ink); stroke-width: 1.1; }
.socket { fill: var(--ink); }

@keyframes land { from { stroke: white; stroke-width: 8; } }
