.my-days { max-width: 48rem; margin-inline: auto; outline: none; }
.heading { display: flex; align-items: center; justify-content: space-between; gap: 1rem; margin-bottom: 0.5rem; }
h2 { margin: 0; font: 700 1.5rem var(--font-heading); }
h2 small { margin-left: 0.4rem; color: var(--dim); font: 400 0.9rem var(--font-sans); }

li { flex-wrap: wrap; align-items: center; gap: 0.35rem 1rem; }
.about { display: grid; flex: 1 1 13rem; justify-items: start; min-width: 0; overflow-wrap: anywhere; }
.row { --gap: 0.25rem; flex: none; }
