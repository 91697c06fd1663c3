.help, .solution { width: 54rem; max-width: calc(100vw - 1.5rem); }
h3 { margin: 0 0 0.4rem; color: var(--coat); }
.columns { --gap: 2rem; }
ul { display: grid; gap: 0.35rem; margin: 0 0 1rem; padding-left: 1.1rem; }
