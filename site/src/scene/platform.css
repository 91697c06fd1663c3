text { text-anchor: middle; fill: var(--ink); }

.paving { fill: #d5cdb9; }
.safety-line { stroke: #e2a51d; stroke-width: 5; stroke-dasharray: 22 10; }
.name { font-family: var(--font-heading); font-weight: 700; }
.aboard { opacity: 0.45; }
.expected { fill: #ffffff70; stroke: #7d745f; stroke-width: 1.5; stroke-dasharray: 5 4; }
.due { font-size: 16px; font-weight: 700; }

.ballast { fill: #3c4243; }
.rail { stroke: #97a1a3; stroke-width: 4; }
.wheel { fill: #16191a; stroke: #aab2b3; stroke-width: 3; }
.carriage { fill: #a3342f; }
.engine { fill: #1f5e4c; }
.roof { fill: #f1e4c4; }
.stripe { stroke: #e7b84e; stroke-width: 2.5; }
.pane { fill: #4a2326; }
.lit { fill: #ffe7a8; }
.steam { fill: white; }
