/* It sits on the wall, higher than any furniture reaches. */
.start-over { grid-area: stage; place-self: start; margin: 0.4rem; background: var(--paper); color: var(--ink); }
