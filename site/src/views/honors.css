.reckoning { display: grid; gap: 0.15rem; width: 100%; max-width: 26rem; margin: 0 auto; }
.reckoning > div { display: flex; gap: 1rem; justify-content: space-between; }
dt { color: inherit; font: inherit; overflow-wrap: anywhere; }
dd { margin: 0; font-variant-numeric: tabular-nums; }
.sum { margin-top: 0.2rem; padding-top: 0.3rem; border-top: 1px solid var(--rule); color: var(--gold); font-size: 1.2rem; font-weight: bold; }
