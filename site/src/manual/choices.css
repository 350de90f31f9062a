.choices { display: grid; gap: 0.3rem; }
.segmented { display: flex; flex-wrap: nowrap; width: 100%; background: #d8e5ee; }
.segmented button { flex: auto; min-width: 0; min-height: 1.8rem; padding: 0 0.15rem; font-size: 0.85rem; }
.pieces button { font-size: 0.72rem; font-weight: 700; }
.segmented [aria-pressed="true"] { background: #27455c; color: white; }

.last-row { display: grid; grid-template-columns: 1fr auto; gap: 0.5rem; }
.last-row > :global(button) { height: auto; min-height: 0; font-size: 0.85rem; }
