.controls { display: grid; gap: 0.75rem; }
.reading { display: flex; align-items: center; gap: 1rem; }
.reading p { margin: 0; }
.time { font: 700 2.6rem/1 var(--font-heading); font-variant-numeric: lining-nums tabular-nums; }
.left { color: var(--dim); }

.dial { width: 4.5rem; }
.face { fill: var(--paper); stroke: #c99a4a; stroke-width: 5; }
.spent { fill: none; stroke: #f6d98a; stroke-width: 44; }
.tick { stroke: var(--ink); stroke-width: 3; }
.hand { fill: var(--alarm); stroke: var(--alarm); stroke-width: 2.5; }

.buttons { display: grid; grid-template-columns: repeat(2, 1fr); gap: 0.4rem; }
.buttons .primary { grid-column: 1 / -1; }
