.heading { display: flex; align-items: center; justify-content: space-between; }
h2 { margin: 0; overflow-wrap: anywhere; font: 700 1.5rem var(--font-heading); }
