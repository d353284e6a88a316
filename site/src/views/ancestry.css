.ancestry { position: relative; display: grid; margin: 0; padding: 0; list-style: none; }
li { position: relative; display: flex; align-items: center; margin: 0; padding-left: 0.9rem; }

/* Each parent draws half of the bracket that joins the pair. */
li::before { content: ""; position: absolute; left: 0; width: 0.9rem; height: 50%; border: 0 solid var(--gold); border-left-width: 1px; }
li:first-child::before { top: 50%; border-top-width: 1px; }
li:last-child::before { top: 0; border-bottom-width: 1px; }
li > .ancestry { margin-left: 0.9rem; }
li > .ancestry::before { content: ""; position: absolute; top: 50%; right: 100%; width: 0.9rem; border-top: 1px solid var(--gold); }

.ancestor { display: flex; flex: none; gap: 0.5rem; align-items: center; width: 11.2rem; margin-block: 2px; padding: 0.25rem; border: 1px solid var(--rule); border-radius: 4px; background: var(--panel); }
.ancestor > :global(.picture) { flex: none; width: 3.4rem; }
p { display: grid; font-size: 0.92rem; line-height: 1.2; }
small { color: var(--faint); font-size: 0.8rem; }

@media (max-width: 44rem) {
  .ancestor { flex-direction: column; gap: 0.1rem; width: min(5.7rem, 27vw); text-align: center; }
  p { font-size: 0.8rem; }
  small { font-size: 0.7rem; }
  li { padding-left: 0.45rem; }
  li > .ancestry { margin-left: 0.45rem; }
  li::before, li > .ancestry::before { width: 0.45rem; }
}
