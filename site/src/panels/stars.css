.stars { font-size: 0.85em; white-space: nowrap; color: var(--unearned, #54757b); }
.earned { color: var(--coat); }
