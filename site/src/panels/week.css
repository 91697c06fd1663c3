.week { gap: 0.15rem; border: 0; box-shadow: none; }

.week :global([role="tab"]) {
  position: relative;
  display: grid;
  flex: 1;
  gap: 0;
  justify-items: center;
  padding: 0.25rem min(0.6rem, 1vw);
  border: 0;
  border-radius: 8px;
  line-height: 1.15;
}

.week :global([aria-selected="true"]) { background: var(--accent); box-shadow: inset 0 -2px var(--coat); }
.day { font-weight: 700; }
.mine { align-self: center; white-space: normal; }
.mine::after { content: ""; position: absolute; inset: 0; }
.stars { font-size: 0.85em; white-space: nowrap; color: var(--unearned, #54757b); }
.earned { color: var(--coat); }

.briefing { display: grid; gap: 0.35rem; }
.briefing h2 { margin: 0; font: 700 1.35rem/1.15 var(--font-heading); overflow-wrap: anywhere; }
.briefing p { margin: 0; line-height: 1.35; }
.briefing .row { --gap: 0.35rem; margin-top: 0.3rem; }
.briefing button { padding-inline: 0.5rem; }
.dateline { color: var(--coat); font-size: 0.72rem; font-weight: 700; letter-spacing: 0.08em; text-transform: uppercase; }
.top { display: flex; align-items: center; justify-content: space-between; }
.top button { margin: -0.5rem -0.4rem -0.5rem 0; }
