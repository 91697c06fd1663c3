header { display: flex; flex-wrap: wrap; align-items: center; gap: 0.25rem 1rem; padding-block: 0.45rem; }
h1 { flex: 1; margin: 0; font-size: 1.6rem; white-space: nowrap; }
.today { margin: 0; padding: 0; }

.desk { display: grid; grid-template-columns: minmax(0, 1fr) 19rem; gap: 0.75rem; align-items: start; }
.wide-side, .narrow-side { display: grid; grid-template-columns: minmax(0, 1fr); gap: 0.75rem; }
