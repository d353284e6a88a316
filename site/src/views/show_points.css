.show-points { display: grid; color: var(--faint); font-size: 0.9rem; line-height: 1.2; text-align: center; }
small { font-size: 0.82rem; font-style: italic; text-wrap: balance; }
