.tips { display: grid; grid-template-columns: repeat(3, 1fr); gap: 0.8rem; margin: 0; padding: 0; list-style: none; }
li { margin: 0; color: var(--muted-foreground); font-size: 0.78rem; line-height: 1.3; text-align: center; }
strong { display: block; color: var(--ink); font-size: 0.85rem; }

svg { display: block; width: 100%; max-width: 5.6rem; margin: 0 auto 0.3rem; fill: none; stroke-linecap: round; stroke-linejoin: round; }
.outline { stroke: var(--ink); stroke-width: 2.4; }
.filled { fill: var(--firm-grounded); }
.ghost { stroke: #b9b0a4; stroke-width: 1.5; stroke-dasharray: 3 3; }
.helped { stroke: var(--brace); stroke-width: 4; }
.doubled { stroke: white; stroke-width: 4; filter: drop-shadow(0 0 0.6px var(--ink)); }
.ground { stroke: #b9b0a4; stroke-width: 2; }
.pins { stroke: var(--ink); stroke-width: 7; }
.pin-heads { stroke: white; stroke-width: 3.5; }

/* The last caption is the longest, and takes a line less in a wider column. style.css has the reason for the 1240. */
@media (orientation: portrait) and (max-height: 1240px) {
  .tips { grid-template-columns: 1fr 1fr 1.3fr; gap: 0.4rem; }
  svg { max-width: 4.4rem; margin-bottom: 0.1rem; }
}
