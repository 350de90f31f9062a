.firm { fill: var(--firm-loose); }
.grounded { fill: var(--firm-grounded); }
