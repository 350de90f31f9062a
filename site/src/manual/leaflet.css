/* For a small screen, style.css has a compact form of this. */
.leaflet { position: relative; display: flex; flex: 1; flex-direction: column; gap: 0.9rem; }

h2 { font-size: 2.9rem; font-weight: 900; letter-spacing: 0.01em; line-height: 1.1; }
hgroup p { margin: 0; color: var(--muted-foreground); font-size: 1rem; }

.body { display: grid; gap: 0.9rem; }
.advice { margin: 0; font-size: 1rem; line-height: 1.5; }

.counts { display: grid; grid-template-columns: 1fr 1fr; gap: 0; margin: 0; border: 2px solid var(--ink); border-radius: 0.8rem; }
.counts div { display: block; padding: 0.6rem 0.9rem; }
.counts div + div { border-left: 2px solid var(--ink); }
.counts dt { color: var(--muted-foreground); font-size: 0.8rem; white-space: nowrap; }
.counts dd { margin: 0; font-size: 2.3rem; font-weight: 800; line-height: 1.1; }

.verdict { display: grid; grid-template-columns: 1fr auto; gap: 0.3rem; padding: 0.9rem 1rem; border-radius: 0.8rem; background: color-mix(in srgb, var(--tone) 11%, white); animation: arrive 0.35s ease-out; }
.verdict h3, .points { margin: 0; color: var(--tone); font-size: 1.5rem; font-weight: 800; line-height: 1.2; }
.verdict p { margin: 0; font-size: 0.95rem; grid-column: 1 / -1; }

/* However short the window, the button stays in reach. */
.controls { position: sticky; bottom: 0; display: grid; margin: auto -0.5rem 0; padding: 0.8rem 0.5rem 0.9rem; background: linear-gradient(transparent, var(--paper) 0.8rem); }

/* A scroll bar that comes with the replay mustn't shift the workshop's buttons. */
.is-practice .controls { grid-template-columns: var(--leaflet-width); }

.ways-on { display: grid; grid-template-columns: auto 1fr; gap: 0.5rem; }
.again { height: 3.4rem; border-radius: 0.9rem; font-size: 1rem; font-weight: 700; }
.hint { min-height: 1.3rem; margin: 0.7rem 0 -0.4rem; color: var(--muted-foreground); text-align: center; }
.hint.urgent { color: var(--folded); font-weight: 700; }

@keyframes arrive { from { opacity: 0; translate: 0 0.5rem; } }

@media (hover: none) {
  .keyboard { display: none; }
}
