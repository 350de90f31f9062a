.actions { display: grid; grid-auto-flow: column; grid-auto-columns: minmax(0, 1fr); gap: 0.5rem; margin-top: 0.6rem; }
.actions :global(button) { min-height: 2.6rem; padding: 0 0.4rem; border-radius: 0.7rem; }
