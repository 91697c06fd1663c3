.mark { color: var(--stamp); font-size: 24px; }
.mark circle { fill: var(--paper); stroke: var(--stamp); stroke-width: 1.5; stroke-dasharray: 4 3; }
.given { color: white; }
.given circle { fill: var(--stamp); stroke-dasharray: none; }
.emblem { width: 24px; height: 24px; }
