@import "stet/look";

@palette { color: #1f5c99; gray: warm }

:root {
  --font-sans: "Helvetica Neue", Helvetica, Arial, sans-serif;
  --ink: #2e2622;
  --paper: #fffdf8;
  --brace: #2f6cb3;
  --exact: #1d7a46;
  --late: #a35a00;
  --folded: #b3312a;
  --lit: #ffe93b;
  --firm-grounded: #8fd19e;
  --firm-loose: #c9b3f0;
  --your-top: #e3a72f;
  --your-skin: #f0bf9b;
  --their-top: #3f7f78;
  --their-skin: #a8704d;
}

/* A brace has the same color in the picture as in the leaflet. */
.role-helped { --role: var(--brace); }
.role-doubled { --role: #d8d2c8; --on-role: var(--ink); }
.role-decisive { --role: var(--exact); }
.role-spare { --role: #f59b3d; --on-role: var(--ink); }

.game {
  display: grid;
  grid-template: "stage masthead" auto "stage paper" minmax(0, 1fr) / minmax(0, 1fr) 25rem;
  height: 100dvh;
  background: var(--paper);
  color: var(--ink);
}

.masthead { grid-area: masthead; display: flex; align-items: center; gap: 0.2rem; padding: 1.1rem 1.6rem 0.4rem; }
.masthead h1 { margin: 0 auto 0 0; font: italic 700 1.35rem Georgia, "Times New Roman", serif; }
.masthead [aria-pressed="true"] { background: var(--ink); color: var(--paper); }

.stage { grid-area: stage; display: block; width: 100%; height: 100%; user-select: none; }

/* These buttons sit on the wall, higher than any furniture reaches. */
.on-wall { grid-area: stage; display: flex; align-items: center; align-self: start; gap: 0.4rem; margin: 0.4rem; }
.on-wall button { background: var(--paper); color: var(--ink); }

/* In a narrow room they do without their icons, so that they end short of the lamp. */
.by-lamp { container-type: inline-size; }

@container (max-width: 30rem) {
  .by-lamp button { padding-inline: 0.5rem; }
  .by-lamp svg { display: none; }
}

.workshop { --paper: #eef5fa; }
.sign { margin-right: auto; padding: 0.2rem 0.7rem; border-radius: 0.3rem; background: #27455c; color: white; letter-spacing: 0.08em; text-transform: uppercase; }

/* --leaflet-width is what its padding leaves, when it has no scroll bar. */
.paper { --leaflet-width: 21.8rem; grid-area: paper; display: flex; flex-direction: column; gap: 0.9rem; padding: 0.4rem 1.6rem 0; overflow-y: auto; }

/* A toast in its usual corner would cover the buttons. */
.toasts { --toasts-inset: 1rem auto auto 1rem; }

/* A link may have no place to break, and mustn't push a toast's × off the screen. */
.toast > span { max-height: calc(100dvh - 3.5rem); overflow-y: auto; overflow-wrap: anywhere; }

.onward { height: 3.4rem; border-radius: 0.9rem; font-size: 1.1rem; font-weight: 700; }

.tone-exact { --tone: var(--exact); }
.tone-late { --tone: var(--late); }
.tone-folded { --tone: var(--folded); }

/* On a screen that's held upright, the leaflet goes below the room. */
@media (max-aspect-ratio: 1/1) {
  .game { grid-template: "masthead" auto "stage" min(85vw, 44dvh) "paper" minmax(0, 1fr) / minmax(0, 1fr); }
  .masthead { padding: 0.4rem 1rem; }
  .paper { --leaflet-width: min(100vw - 2rem, 32rem); gap: 0.6rem; padding: 0.5rem max(1rem, 50vw - 16rem) 0; }

  /* Any lower, and a toast would cover the way back to the evening. */
  .workshop .toasts { --toasts-inset: -0.45rem auto auto 1rem; }
}

/* The room leaves the height that the first lesson needs, unless the frame would be too small to read. */
@media (max-aspect-ratio: 1/1) and (min-height: 760px) {
  .game { grid-template-rows: auto min(85vw, 44dvh, 100dvh - 32rem) minmax(0, 1fr); }
}

@media (max-height: 640px) and (min-aspect-ratio: 1/1) {
  .game { grid-template-columns: minmax(0, 1fr) min(25rem, 48vw); }
  .masthead { padding: 0.3rem 1rem 0; }
  .paper { --leaflet-width: min(23rem, 48vw - 2rem); gap: 0.5rem; padding: 0.2rem 1rem 0; }
}

/* The compact leaflet, for a small screen. At full size, the first lesson needs a window 740 pixels high beside the room,
   or 1240 below it. One up to 760 pixels wide, just under a usual tablet's 768, is taken for a phone's.
   Style sheets can't share a query, so these rules are together here, and each names a parent to outrank its own sheet's. */
@media (max-width: 760px), (max-height: 740px), (orientation: portrait) and (max-height: 1240px) {
  .paper .progress { padding-bottom: 0.3rem; }
  .progress li { padding-top: 0.15rem; font-size: 0.65rem; line-height: 1.2; }
  .progress svg { height: 1.4rem; }
  .progress .score strong { font-size: 1.3rem; }

  .paper .leaflet, .leaflet .body { gap: 0.6rem; }
  .leaflet hgroup { display: flex; flex-wrap: wrap; align-items: baseline; gap: 0 0.6rem; }
  .leaflet h2 { font-size: 1.6rem; }
  .leaflet hgroup p { font-size: 0.9rem; }
  .leaflet .advice { font-size: 0.9rem; line-height: 1.35; }
  .leaflet .counts { grid-template-columns: auto auto; }
  .leaflet .counts div { display: flex; align-items: center; justify-content: space-between; gap: 0.4rem; padding: 0.3rem 0.7rem; }
  .leaflet .counts dd { font-size: 1.5rem; }
  .leaflet .verdict { padding: 0.6rem 0.8rem; }
  .leaflet .verdict h3, .leaflet .points { font-size: 1.25rem; }
  .leaflet .hold { height: 3.8rem; }

  /* In the workshop, the piece's own button names it, and the replay needs the room. */
  .is-practice hgroup { position: absolute; width: 1px; height: 1px; overflow: hidden; clip-path: inset(50%); }
}

@media (min-width: 1600px) and (min-height: 900px) {
  :root { font-size: 118%; }
}
