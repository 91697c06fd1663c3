.editor { display: grid; gap: 0.6rem; max-width: 48rem; margin-inline: auto; padding-bottom: 0; }
h2 { margin: 0; font: 700 1.5rem var(--font-heading); }
h3 { margin: 0.5rem 0 0; color: var(--coat); }
label { align-content: start; min-width: 0; }
input:not([type="checkbox"]) { width: 100%; min-width: 0; }
.problem { color: var(--alarm-text); overflow-wrap: anywhere; }

.tourist, .window { display: grid; gap: 0.5rem; align-items: start; padding: 0.6rem; border-radius: 10px; background: var(--night); }
.tourist { grid-template-columns: minmax(0, 2fr) minmax(0, 1fr) auto; }
.tourist > button { margin-top: 1.5rem; }

.wants { display: grid; grid-column: 1 / -1; grid-template-columns: repeat(6, minmax(0, 1fr)); gap: 0.3rem; }
.wants label { display: flex; align-items: center; gap: 0.35rem; min-height: 2.4rem; padding-inline: 0.45rem; border: 1px solid var(--stamp); border-radius: 8px; }
.wants label:has(:checked) { background: var(--stamp); color: white; }
.wants .problem { grid-column: 1 / -1; }

.window { grid-template-columns: 7.5rem repeat(3, minmax(0, 1fr)); }
.window b { align-self: center; padding: 0.35rem 0.5rem; border-radius: 8px; background: var(--stamp); color: white; }

/* Save stays in sight while a long form scrolls. */
footer { position: sticky; bottom: 0; margin: 0; padding-block: 0.6rem; border-top: 1px solid var(--rule); background: var(--panel); }
input, .row button { scroll-margin-bottom: 5rem; }

@media (max-width: 44rem) {
  .wants, .window { grid-template-columns: repeat(3, minmax(0, 1fr)); }
  .wants label { gap: 0.25rem; padding-inline: 0.3rem; font-size: 0.85rem; }
  .window b { grid-column: 1 / -1; }
}
