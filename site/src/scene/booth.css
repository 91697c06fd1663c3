text { text-anchor: middle; }

.sign rect { fill: var(--stamp); stroke: var(--paper); stroke-width: 2; }
.title { font: 700 21px var(--font-heading); fill: white; text-anchor: start; }
.takes { font-size: 15px; fill: white; text-anchor: end; }
.needs { font-size: 15px; fill: var(--paper); }
.dozing .sign { opacity: 0.45; }

.glass { fill: #ffe7a8; transition: fill 0.3s; }
.dozing .glass { fill: #6f8a83; }
.frame { fill: none; stroke: #c99a4a; stroke-width: 5; }
.counter { fill: #b9814b; stroke: #4e2f1c; stroke-width: 1.5; }

.uniform { fill: #283a55; }
.sleeve { stroke: #283a55; stroke-width: 11; stroke-linecap: round; }
.tie { fill: var(--stamp); }
.mustache { fill: #3a2a22; }
.handle { fill: #7a4526; }
.snore { font: italic 700 18px var(--font-heading); fill: var(--paper); }

.shutter path { fill: #9aa7a6; stroke: #6d7b7b; stroke-width: 1.5; }
.shutter rect, .notice rect { fill: var(--paper); stroke: var(--ink); }
.shutter text, .notice .hour { font-size: 17px; font-weight: 700; fill: var(--ink); }
.notice text { font-size: 14px; fill: var(--ink); }
.notice.shut rect { fill: #a82424; }
.notice.shut text { fill: white; }
