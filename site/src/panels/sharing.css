/* One click or touch selects all of it. */
.address { max-height: 12rem; overflow-y: auto; padding: 0.5rem; border-radius: 8px; background: var(--night); color: var(--paper); font: 0.8rem monospace; word-break: break-all; user-select: all; }
