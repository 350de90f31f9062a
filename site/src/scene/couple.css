.target { fill: none; stroke: var(--brace); stroke-width: 1.6; }

.asked-bar .outline { stroke: white; stroke-width: 7; stroke-linecap: round; opacity: 0.85; }
.asked-bar .dashes { stroke: #c2257f; stroke-width: 4; stroke-dasharray: 6 4; }
.asked-bar .target { stroke: #c2257f; stroke-width: 2; }

.bubble { animation: speak 0.4s cubic-bezier(0.3, 1.5, 0.6, 1); }
.bubble rect, .bubble path { fill: white; stroke: var(--ink); stroke-width: 1.1; stroke-linejoin: round; }
.bubble text { fill: var(--ink); font: italic 12.5px Georgia, "Times New Roman", serif; text-anchor: middle; }

@keyframes speak { from { scale: 0.3; opacity: 0; } }
