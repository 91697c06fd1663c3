text { text-anchor: middle; font-weight: 900; font-size: 19px; }

.imprint { rotate: -9deg; }
.imprint rect { fill: var(--paper); stroke: var(--stamp); stroke-width: 3.5; }
.imprint text { fill: var(--stamp); }

.pennant { fill: var(--alarm); }
.pennant text { fill: white; }
.pole { stroke: var(--ink); stroke-width: 2.5; stroke-linecap: round; }

@media (prefers-reduced-motion: no-preference) {
  .imprint { animation: thump 0.14s ease-in; }
}

@keyframes thump { from { scale: 2; opacity: 0; } }
