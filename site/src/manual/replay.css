.replay { display: grid; gap: 0.7rem; }

.chips { display: flex; flex-wrap: wrap; gap: 0.4rem; }

.chip {
  width: 2.35rem;
  height: 2.35rem;
  min-height: 0;
  padding: 0;
  border: 2px solid var(--ink);
  border-radius: 50%;
  background: var(--role);
  color: var(--on-role, white);
  font-weight: 700;
}

.chip.unused { border-style: dashed; background: color-mix(in srgb, var(--role) 24%, white); color: var(--ink); }
.chip[aria-pressed="true"] { box-shadow: 0 0 0 2px var(--paper), 0 0 0 4px var(--ink); }

.key { display: flex; flex-wrap: wrap; gap: 0.2rem 0.9rem; margin: 0; padding: 0; color: var(--muted-foreground); font-size: 0.85rem; }
.key li { display: flex; align-items: center; gap: 0.35rem; margin: 0; }
.key li::before { width: 0.75rem; height: 0.75rem; border: 1px solid var(--ink); border-radius: 50%; background: var(--role); content: ""; }
.areas li::before { width: 1.2rem; border-radius: 2px; }
.grounded { --role: var(--firm-grounded); }
.loose { --role: var(--firm-loose); }

.story { margin: 0; font-size: 0.95rem; }
