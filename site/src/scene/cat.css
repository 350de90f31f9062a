.cat { --fur: #e08a3c; stroke-linecap: round; stroke-linejoin: round; }
.fur { fill: var(--fur); }
.bib { fill: #fbe6c8; }
.tail { fill: none; stroke: var(--fur); stroke-width: 3.4; transform-origin: 6px -2px; animation: swish 2.2s ease-in-out infinite alternate; }
.eyes { stroke: var(--ink); stroke-width: 1; }
.wide-eye { fill: var(--ink); stroke: white; stroke-width: 1.5; }
.nose { fill: var(--ink); }
.page { fill: white; stroke: var(--ink); stroke-width: 0.6; }

.startled { animation: leap 0.5s ease-out; }
.startled .tail { stroke-width: 5.5; rotate: -140deg; animation: none; }

@keyframes swish { to { rotate: 24deg; } }
@keyframes leap { 40% { translate: 0 -16px; } }

@media (prefers-reduced-motion: reduce) {
  .tail, .startled { animation: none; }
}
