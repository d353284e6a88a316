.dossier { width: 36rem; max-width: calc(100vw - 1rem); }
.dossier:has(.family) { width: 60rem; }
header { display: flex; flex-wrap: wrap; gap: 0.5rem 1rem; align-items: center; }
h2 { flex: 1 1 12rem; color: var(--gold); font-size: 1.5rem; font-style: italic; font-weight: normal; }
h3 { font-size: 1.05rem; text-align: center; }
.opinions { display: flex; flex-wrap: wrap; gap: 1.25rem 1rem; justify-content: center; align-items: start; }
.opinions:not(header + *) { margin-top: 0.75rem; }
.opinion, .errand { display: grid; flex: 1 1 9rem; gap: 0.5rem; max-width: 15rem; }
.errand button { width: 100%; }
button { border-color: var(--rule); background: #27463b; }
button:hover { border-color: var(--gold); }
.family { display: grid; flex: 1 1 24rem; gap: 0.5rem; justify-items: center; }
.aside { color: var(--faint); font-size: 0.92rem; font-style: italic; line-height: 1.3; text-align: center; }
