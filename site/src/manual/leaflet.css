.leaflet { display: flex; flex: 1; flex-direction: column; gap: 1.1rem; }

h2 { font-size: 2.9rem; font-weight: 900; letter-spacing: 0.01em; line-height: 1.1; }
hgroup p { margin: 0; color: var(--muted-foreground); font-size: 1rem; }

.body { display: grid; gap: 1rem; }
.advice { font-size: 1rem; line-height: 1.5; }

.counts { display: grid; grid-template-columns: 1fr 1fr; gap: 0; margin: 0; border: 2px solid var(--ink); border-radius: 0.8rem; }
.counts div { display: block; padding: 0.6rem 0.9rem; }
.counts div + div { border-left: 2px solid var(--ink); }
.counts dt { color: var(--muted-foreground); font-size: 0.8rem; white-space: nowrap; }
.counts dd { margin: 0; font-size: 2.3rem; font-weight: 800; line-height: 1.1; }

.verdict { display: grid; grid-template-columns: 1fr auto; gap: 0.3rem; padding: 0.9rem 1rem; border-radius: 0.8rem; background: color-mix(in srgb, var(--tone) 11%, white); animation: arrive 0.35s ease-out; }
.verdict h3, .points { color: var(--tone); font-size: 1.5rem; font-weight: 800; line-height: 1.2; }
.verdict p { grid-column: 1 / -1; }

.controls { display: grid; gap: 0.9rem; margin-top: auto; }
.hint { min-height: 1.5rem; color: var(--muted-foreground); text-align: center; }
.hint.urgent { color: var(--folded); font-weight: 700; }

@keyframes arrive { from { opacity: 0; translate: 0 0.5rem; } }
