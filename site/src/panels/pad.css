.pad { display: none; grid-template-columns: repeat(3, minmax(0, 1fr)); gap: 0.35rem; }

@media (max-width: 44rem) {
  .pad { display: grid; }
}

button {
  display: grid;
  grid-template-columns: minmax(0, 1fr);
  align-content: center;
  gap: 0;
  height: auto;
  min-height: 2.9rem;
  padding: 0.25rem;
  color: var(--ink);
  line-height: 1.2;
  white-space: normal;
  overflow-wrap: anywhere;
}

small { color: inherit; font-size: 0.75rem; font-weight: 400; }
.window { background: var(--stamp); color: white; }
.owner { background: var(--paper); }
.other-self { background: var(--echo); }
.wants { width: 100%; height: 1.1rem; }
