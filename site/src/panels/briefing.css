.briefing { display: grid; gap: 0.35rem; }
.briefing h2 { margin: 0; font: 700 1.35rem/1.15 var(--font-heading); overflow-wrap: anywhere; }
.briefing p { margin: 0; line-height: 1.35; }
.briefing .row { --gap: 0.35rem; margin-top: 0.3rem; }
.briefing button { padding-inline: 0.5rem; }
.dateline { color: var(--coat); font-size: 0.72rem; font-weight: 700; letter-spacing: 0.08em; text-transform: uppercase; }
.top { display: flex; align-items: center; justify-content: space-between; }
.top button { margin: -0.5rem -0.4rem -0.5rem 0; }
