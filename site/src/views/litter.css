.score { margin-top: -0.3rem; color: var(--faint); font-size: 0.9rem; text-align: center; }
b { color: var(--gold); font-size: 1.45rem; }
