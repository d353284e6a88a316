.spectacles { align-self: start; }
.deductions { color: var(--faint); font-size: 0.82rem; font-style: italic; line-height: 1.2; text-align: center; }
.met { display: flex; gap: 0.5rem; justify-content: center; align-items: center; }
.met > :global(.picture) { flex: none; width: 4.5rem; }
.met p { display: grid; color: var(--faint); font-size: 0.8rem; line-height: 1.1; text-align: center; }
.met b, .stake b { color: var(--gold); font-size: 1.45rem; }
.letter { margin-top: auto; color: var(--faint); font-size: 0.84rem; line-height: 1.25; }
.letter b { color: #f5ecd7; }

.stake { display: grid; border-top: 1px solid var(--rule); padding-top: 0.3rem; line-height: 1.2; text-align: center; }
.stake small { color: var(--faint); }
.stake strong { margin-top: 0.3rem; padding: 0.3rem; border: 1px solid var(--gold); border-radius: 4px; color: var(--gold); }
.taken strong { background: var(--gold); color: #2b1d08; }
.stake + :global(.closer) { margin-top: 0; }
