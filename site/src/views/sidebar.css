aside { display: grid; gap: 1rem; align-content: start; padding: 1rem; border: 1px solid var(--rule); border-radius: 6px; background: var(--panel); }
aside > div { display: grid; gap: 0.5rem 0.7rem; align-items: center; }
p { display: grid; margin: 0; line-height: 1.25; }
small { color: var(--faint); font-size: 0.85rem; }
.heir p { text-align: center; }
.heir strong { font-size: 1.2rem; }
.heir > :global(.picture) { width: 9rem; justify-self: center; }
.standard, .fashion { grid-template-columns: 5.5rem 1fr; }

@media (max-width: 62rem) {
  aside { grid-template-columns: 1fr 1fr; gap: 0.7rem; padding: 0.7rem; }
  .heir { grid-column: 1 / -1; grid-template-columns: 7rem 1fr; gap: 0.2rem 1rem; }
  .heir > :global(.picture) { width: 100%; grid-row: span 2; }
  .heir p { display: flex; flex-wrap: wrap; justify-content: space-between; align-items: baseline; }
  .standard, .fashion { grid-template-columns: 3.6rem 1fr; gap: 0.5rem; font-size: 0.85rem; }
  .standard small, .fashion small { font-size: 0.75rem; }
}
