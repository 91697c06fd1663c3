.poster { max-width: max(50rem, (100dvh - 11.5rem) * 1200 / 670); margin-inline: auto; padding: 0; overflow: hidden; }

.ticket {
  display: flex;
  flex-wrap: wrap;
  align-items: center;
  gap: 0.75rem 1.5rem;
  padding: 0.9rem 1.4rem;
  background: var(--paper);
  color: var(--ink);
}

.ticket p { margin: 0; font-size: 1rem; line-height: 1.4; }
.ticket > .primary { height: 3rem; padding-inline: 1.75rem; font-size: 1.15rem; font-weight: 700; }
.row p { max-width: 11rem; font-style: italic; }
.story { flex: 1 1 20rem; overflow-wrap: anywhere; }
h2 { margin: 0 0 0.2rem; font: 700 1.6rem/1.15 var(--font-heading); color: inherit; }
.figures { color: #5a6462; }

.ticket .seal {
  --coat: #c98a00;
  --unearned: #cfc7b2;
  display: grid;
  justify-items: center;
  padding: 0.35rem 0.7rem;
  border: 4px double;
  border-radius: 8px;
  rotate: -7deg;
  color: #23804d;
  font-size: 1.35rem;
  font-weight: 900;
  line-height: 1.1;
  text-transform: uppercase;
}
