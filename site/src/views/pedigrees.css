.pedigree { display: flex; flex-wrap: wrap; gap: 1.5rem; align-items: start; padding-bottom: 1.5rem; }
.matches { flex: 1 1 21rem; display: grid; grid-template-columns: repeat(auto-fill, minmax(min(21rem, 100%), 1fr)); gap: 0.8rem; margin: 0; padding: 0; list-style: none; }
.entry { display: grid; grid-template-columns: 1fr 0.9fr 1fr; gap: 0.6rem; align-items: center; margin: 0; padding: 0.7rem; text-align: center; }
.spouse { display: grid; justify-items: center; font-size: 0.95rem; line-height: 1.2; }
.spouse b { overflow-wrap: anywhere; }
.spouse > :global(.picture) { width: 100%; max-width: 8rem; margin-bottom: 0.35rem; }
.spouse button { color: var(--ink); font-size: 0.85rem; text-decoration: underline; }

/* The dam turns to face the sire, as in a marriage diptych. */
.spouse:last-child :global(svg) { scale: -1 1; }
.spouse:last-child :global(text) { display: none; }

.union h2 { color: var(--ink); font-size: 1.5rem; }
.union p { font-size: 0.88rem; font-style: italic; line-height: 1.25; }
.kin { margin-top: 0.3rem; color: var(--ink); }
.tree h2 { margin-bottom: 0.5rem; font-size: 1.1rem; font-style: italic; font-weight: normal; }
.blank { padding: 3rem; color: var(--faint); font-style: italic; text-align: center; }

/* On the narrowest phones, "Wilhelmina III," needs some of the gap to stay in one piece. */
@media (max-width: 22rem) {
  .union { margin-inline: -0.3rem; }
}
