.you { --top: var(--your-top); --skin: var(--your-skin); --hair: #8c3f24; --trousers: #3d4a6b; }
.them { --top: var(--their-top); --skin: var(--their-skin); --hair: #241c1a; --trousers: #5b4a44; }

.person { stroke-linecap: round; stroke-linejoin: round; }
.shadow { fill: var(--ink); opacity: 0.14; }
.legs { stroke: var(--trousers); stroke-width: 12; }
.socks { stroke: #c4705a; stroke-width: 7; }
.top { fill: var(--top); }
.knit { fill: none; stroke: #fffaf0; stroke-width: 1.6; opacity: 0.6; }
.sleeve { fill: none; stroke: color-mix(in srgb, var(--top) 88%, black); stroke-width: 9; transition: d 0.12s; }
.sleeve.far { stroke: color-mix(in srgb, var(--top) 76%, black); }
.hand { fill: var(--skin); transition: cx 0.12s, cy 0.12s; }
.face { fill: var(--skin); }
.hair { fill: var(--hair); }
.blush { fill: #e0604f; opacity: 0; transition: opacity 0.8s; }
.eyes { fill: none; stroke: var(--ink); stroke-width: 2.4; }
.sighing .eyes, .glad .eyes { stroke-width: 1.3; }
.line { fill: none; stroke: var(--ink); stroke-width: 1.2; }
.sweat { fill: #7fb8e0; animation: drip 1.6s infinite ease-in; }

.head { transition: rotate 0.5s; }
.upper { transition: translate 0.9s; }
.glad .blush { opacity: 0.45; }
.straining .head { animation: tremble 0.18s infinite alternate; }
.sighing .head { rotate: -14deg; }
.sighing .upper { translate: 0 4px; }

@keyframes tremble { to { rotate: 2.5deg; } }
@keyframes drip { to { translate: -2px 12px; opacity: 0; } }

@media (prefers-reduced-motion: reduce) {
  .sweat, .straining .head { animation: none; }
}
