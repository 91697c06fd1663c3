.week { gap: 0.15rem; border: 0; box-shadow: none; }

.week :global([role="tab"]) {
  position: relative;
  display: grid;
  flex: 1;
  gap: 0;
  justify-items: center;
  padding: 0.25rem min(0.6rem, 1vw);
  border: 0;
  border-radius: 8px;
  line-height: 1.15;
}

.week :global([aria-selected="true"]) { background: var(--accent); box-shadow: inset 0 -2px var(--coat); }
.day { font-weight: 700; }
.mine { align-self: center; white-space: normal; }
.mine::after { content: ""; position: absolute; inset: 0; }
