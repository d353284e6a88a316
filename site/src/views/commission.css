.known { margin-top: auto; color: var(--faint); font-size: 0.82rem; line-height: 1.25; text-align: center; }
.forecast { fill: #fff; font-size: 20px; font-style: italic; paint-order: stroke; stroke: #000b; stroke-width: 4px; stroke-linejoin: round; }
.tastes { display: grid; gap: 0.6rem; padding: 0.9rem 1.1rem; }
dl { display: grid; grid-template-columns: repeat(auto-fit, minmax(8.5rem, 1fr)); gap: 0.5rem; margin: 0; line-height: 1.25; text-align: center; }
dt { color: var(--ink); font-size: 1rem; font-weight: bold; }
dd { margin: 0; font-style: italic; }
.back { align-self: center; color: var(--gold); text-decoration: underline; }
