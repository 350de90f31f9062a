/* For a small screen, style.css has a compact form of this. */
.hold {
  width: 100%;
  height: 5rem;
  gap: 0.6rem;
  border: 2px solid var(--ink);
  border-radius: 1rem;
  background: #ffd23f;
  color: var(--ink);
  box-shadow: 0 6px 0 var(--ink);
  font-size: 1.25rem;
  font-weight: 700;
  transition: translate 80ms, box-shadow 80ms;
  touch-action: none;
  user-select: none;
  -webkit-user-select: none;
  -webkit-touch-callout: none;
}

.held { translate: 0 5px; background: #f5b91e; box-shadow: 0 1px 0 var(--ink); }
.hold :global(svg) { width: 1.6rem; height: 1.6rem; }
