h2 { margin: 0 0 0.4rem; font-size: 1.05rem; }
ul { display: grid; gap: 0.3rem; margin: 0; padding: 0; list-style: none; }
li { margin: 0; }

.flags { border-color: #a04444; background: #462124; }
.flags h2, .flags b { color: var(--alarm-text); }
.flags ul { max-height: 11rem; overflow-y: auto; }
.flags li { display: flex; align-items: start; gap: 0.25rem; }
.flags .plain { flex: 1; display: block; text-align: start; white-space: normal; }

.manifest li { display: flex; align-items: center; gap: 0.5rem; }
.manifest svg { width: 2rem; height: 2rem; border-radius: 50%; background: #55787d; }
.who { display: grid; flex: 1; line-height: 1.15; overflow-wrap: anywhere; }
.who small, .fate { color: var(--dim); font-size: 0.8rem; }
.fate.good { color: var(--good); }
