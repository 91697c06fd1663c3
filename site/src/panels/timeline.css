.timeline { --lane: 1.5rem; display: flex; gap: 0.6rem; padding-block: 0.45rem 0.6rem; }
.timeline:has(.numbers > :nth-child(5)) { --lane: 1.15rem; }
.numbers, .track { display: grid; grid-auto-rows: var(--lane); row-gap: 2px; }

.numbers { padding-top: calc(var(--lane) + 2px); }

.numbers button {
  min-height: 0;
  padding: 0 0.55rem;
  border-radius: 6px;
  background: var(--echo);
  color: var(--ink);
  font-size: 0.8rem;
  font-weight: 700;
  white-space: nowrap;
}

.numbers button[aria-pressed="true"] { background: var(--coat); }

.track { position: relative; flex: 1; }
.ruler { display: flex; align-items: end; color: var(--dim); font-size: 0.75rem; }
.ruler span { flex: 1; padding-left: 0.45rem; border-left: 1px solid var(--rule); }

.lane {
  position: relative;
  isolation: isolate;
  background: linear-gradient(90deg, var(--rule) 1px, transparent 0) 0 0 / calc(100% / 6) 100%, var(--night);
}

.lane.yours { background-color: #3a412c; }

.stretch { position: absolute; inset-block: 1px; display: flex; align-items: center; }

.stretch span {
  display: flex;
  flex: 1;
  align-items: center;
  justify-content: center;
  gap: 0.2rem;
  height: 100%;
  overflow: hidden;
  border-radius: 4px;
  font-size: 0.8rem;
  font-weight: 700;
}

.stretch .walking { height: 0; border-top: 2px dotted var(--dim); border-radius: 0; }
.stretch .queuing { height: 55%; border-radius: 0; }
.queuing { background: repeating-linear-gradient(120deg, var(--stamp) 0 4px, transparent 0 7px); }
.served { background: var(--stamp); color: white; }
.passing { background: var(--paper); color: var(--ink); }
.stretch .handover { height: 80%; border-radius: 50%; background: var(--echo); color: var(--ink); box-shadow: 0 0 0 2px var(--night); }
.flagged { z-index: 1; background: var(--alarm); color: white; box-shadow: 0 0 8px var(--alarm); }
.proposal { border: 1.5px dashed var(--coat); border-radius: 4px; background: #f9c22e22; }

/* The slider is invisible and covers the track, so that the lanes themselves can be dragged across. */
input { position: absolute; inset: 0; width: 100%; height: 100%; margin: 0; opacity: 0; cursor: ew-resize; appearance: none; }
input::-webkit-slider-thumb { width: 1px; border: 0; appearance: none; }
input::-moz-range-thumb { width: 1px; border: 0; }

.playhead { position: absolute; inset-block: 0.2rem 0; width: 2px; translate: -1px; background: var(--paper); pointer-events: none; }
.playhead::before { content: ""; position: absolute; left: -4px; width: 10px; height: 10px; border-radius: 50%; background: inherit; }
input:focus-visible + .playhead { background: var(--coat); box-shadow: 0 0 0 2px #f9c22e66; }

/* On a phone, a second is too narrow for a letter, and a turn for both a letter and an emblem. */
@media (max-width: 44rem) {
  .stretch .passing, .stretch .handover, .stretch .flagged { font-size: 0; }
  .served :global(svg) { display: none; }
}
