.row { --gap: 0.35rem; margin-top: 0.3rem; }
.row button { padding-inline: 0.5rem; }
