header { display: flex; flex-wrap: wrap; align-items: center; gap: 0.25rem 1rem; padding-block: 0.45rem; }
h1 { flex: 1; margin: 0; font-size: 1.6rem; white-space: nowrap; }
.today { margin: 0; padding: 0; }

.desk { display: grid; grid-template-columns: minmax(0, 1fr) 19rem; gap: 0.75rem; align-items: start; }
.wide-side, .narrow-side { display: grid; grid-template-columns: minmax(0, 1fr); gap: 0.75rem; }
.tools { display: flex; }
.overtaken { position: sticky; bottom: 0.5rem; z-index: 2; margin: 0.75rem 0 0; }

/* In one column, the panels of both sides are dealt into a single order. */
@media (max-width: 60rem) {
  h1 { font-size: 1.35rem; }
  .desk { grid-template-columns: minmax(0, 1fr); gap: 0.5rem; }
  .wide-side, .narrow-side { display: contents; }
  header :global(.week) { order: 1; width: 100%; }
  .desk :global(.briefing) { order: -1; }
  .desk :global(.timeline), .desk :global(.manifest) { order: 1; }
}

/* An upright phone keeps the hall in sight while the buttons scroll under it. */
@media (max-width: 44rem) and (orientation: portrait) {
  .desk :global(.stage) { position: sticky; top: 0; z-index: 1; }
}
