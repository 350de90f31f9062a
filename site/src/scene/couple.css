.target { fill: none; stroke: var(--brace); stroke-width: 1.6; }

.bubble { animation: speak 0.4s cubic-bezier(0.3, 1.5, 0.6, 1); }
.bubble rect, .bubble path { fill: white; stroke: var(--ink); stroke-width: 1.1; stroke-linejoin: round; }
.bubble text { fill: var(--ink); font: italic 12.5px Georgia, "Times New Roman", serif; text-anchor: middle; }

@keyframes speak { from { scale: 0.3; opacity: 0; } }
