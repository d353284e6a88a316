.ranking { display: grid; grid-template-columns: repeat(auto-fit, minmax(min(24rem, 100%), 1fr)); gap: 0.8rem; margin: 0; padding: 0; list-style: none; }
li { display: grid; grid-template-columns: repeat(2, minmax(0, 11rem)); gap: 0.5rem 1rem; justify-content: center; align-content: start; margin: 0; padding: 0.7rem; border: 1px solid var(--rule); border-radius: 6px; background: var(--panel); }
li > div { display: grid; gap: 0.4rem; align-content: start; }
.ours { border-color: var(--gold); background: var(--chosen); }
h3 { grid-column: 1 / -1; font-size: 1.05rem; line-height: 1.2; text-align: center; }
.place { display: block; color: var(--gold); font-size: 1.2rem; font-style: italic; font-weight: normal; }
.promised { display: grid; color: var(--faint); font-size: 0.9rem; line-height: 1.2; text-align: center; }
.promised small { font-size: 0.82rem; font-style: italic; }

@media (forced-colors: active) {
  .ours { border-color: Highlight; outline: 3px solid Highlight; }
}
