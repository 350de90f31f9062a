.said { display: grid; gap: 0.4rem; }
.said p { margin: 0; font-size: 0.95rem; line-height: 1.35; }
.question, .tally { font-weight: 700; }
.answer { padding: 0.4rem 0.7rem; border-radius: 0.6rem; background: color-mix(in srgb, var(--tone) 11%, white); }
.answer strong { color: var(--tone); }

.calls { display: flex; gap: 0.4rem; }
.calls button { flex: auto; min-height: 3rem; gap: 0.3rem; padding: 0 0.3rem; border: 2px solid var(--ink); border-radius: 0.8rem; background: #ffd23f; color: var(--ink); font-weight: 700; }
.calls [aria-pressed="true"] { background: var(--ink); color: white; opacity: 1; }
.key-hint :global(kbd) { border-color: currentColor; color: inherit; }

@media (hover: none), (max-width: 380px) {
  .key-hint { display: none; }
}
