.receipt { display: flex; flex: 1; flex-direction: column; gap: 0.8rem; }

.heading { display: flex; align-items: end; justify-content: space-between; gap: 0.5rem; }
h2 { outline: none; font-size: 2.1rem; font-weight: 900; line-height: 1.1; }
hgroup p { margin: 0; color: var(--muted-foreground); font-size: 1rem; }

ol { margin: 0; padding: 0; border-top: 2px solid var(--ink); list-style: none; }
li { display: grid; grid-template-columns: 5.4rem 1fr auto auto; align-items: center; gap: 0 0.7rem; margin: 0; padding: 0.55rem 0; border-bottom: 1px dashed #cfc6b8; font-size: 1rem; }
.outcome { color: var(--tone); }
.again { font-size: 0.85rem; }
.amount { font-variant-numeric: tabular-nums; }

p { margin: 0; }
.total { display: flex; justify-content: space-between; font-size: 1.5rem; font-weight: 800; }

.buttons { position: sticky; bottom: 0; display: grid; gap: 0.6rem; margin-top: auto; padding: 0.8rem 0 1rem; background: linear-gradient(transparent, var(--paper) 0.8rem); }
.buttons button { min-height: 2.8rem; border-radius: 0.9rem; }

/* style.css has the reasons for these figures. */
@media (max-width: 760px), (max-height: 740px) {
  .receipt { gap: 0.4rem; }
  h2 { margin: 0; font-size: 1.6rem; }
  li { padding: 0.25rem 0; font-size: 0.9rem; }
}
