.actions { display: flex; gap: 0.5rem; margin-top: 0.6rem; }
.actions :global(button) { flex: 1; min-height: 2.6rem; padding: 0 0.4rem; border-radius: 0.7rem; }
