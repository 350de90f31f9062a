/* For a small screen, style.css has a compact form of this. */
.progress { display: flex; align-items: center; gap: 0.7rem; padding-bottom: 0.7rem; border-bottom: 2px solid var(--ink); }

ol { display: flex; flex: 1; gap: 0.15rem; max-width: 21rem; margin: 0; padding: 0; list-style: none; }
li { flex: 1; margin: 0; padding: 0.25rem 0.15rem 0; border-radius: 0.4rem; color: #b9b0a4; font-size: 0.75rem; font-weight: 700; text-align: center; }
li[aria-current="true"] { background: #f3ecdf; color: var(--ink); }
li.done { color: var(--tone); }

svg { display: block; width: 100%; aspect-ratio: 250 / 245; overflow: visible; fill: currentColor; fill-opacity: 0.25; stroke: currentColor; stroke-width: 9; stroke-linejoin: round; }

.score { display: grid; min-width: 3.2rem; margin-left: auto; text-align: right; }
.score strong { font-size: 1.6rem; font-weight: 800; line-height: 1; }
.score span { color: var(--muted-foreground); font-size: 0.75rem; }
