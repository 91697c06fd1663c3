.scene { display: block; width: 100%; height: auto; user-select: none; }

.wall { fill: #2c5a57; }
.paneling { fill: #70452a; }
.wall-shadow { fill: #3b2a1426; }
.pillar { fill: #214542; }
.runner { fill: #b5533c; opacity: 0.22; }

.you-marker path { fill: var(--ink); }
.you-marker text { font-size: 14px; font-weight: 800; text-anchor: middle; fill: var(--coat); }
