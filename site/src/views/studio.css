.studio { display: grid; grid-template-columns: minmax(0, max(34rem, 100dvh - 2rem)) 20rem; gap: 1.25rem; justify-content: center; align-items: start; }
.easels { display: grid; grid-template-columns: 1fr 1fr; gap: 0.6rem 1rem; }
figure { position: relative; }
figcaption { display: grid; place-content: center; min-height: 2.2rem; margin-top: 0.4rem; color: inherit; font-size: 1rem; font-style: italic; text-align: center; }

.shelf { grid-column: 1 / -1; display: flex; flex-wrap: wrap; gap: 0.4rem; justify-content: center; }
.shelf button { display: flex; gap: 0.5rem; align-items: center; width: auto; max-width: 100%; padding: 0.3rem 0.6rem 0.3rem 0.3rem; border: 1px solid var(--rule); border-radius: 4px; background: var(--panel); line-height: 1.2; }
.shelf [aria-pressed="true"] { border-color: var(--gold); background: var(--chosen); }
.shelf :global(.picture) { flex: none; width: 2.4rem; }
.shelf span { min-width: 0; overflow-wrap: break-word; }
.shelf small { display: block; color: var(--amiss); }
.shelf .fits { color: #b4dda4; }

@media (max-width: 46rem) {
  /* The pictures stay in view while the sliders scroll beneath them. */
  .studio { display: flex; flex-direction: column; gap: 0.6rem; align-items: stretch; }
  .easels { gap: 0.3rem 0.5rem; }
  figcaption { font-size: 0.9rem; }
}
@media (max-width: 46rem) and (min-height: 40rem) {
  /* The pictures are 35dvh tall at most, and a control that takes the focus is scrolled clear of them. */
  .easels { position: sticky; z-index: 2; top: 0; grid-template-columns: repeat(2, minmax(0, 28dvh)); justify-content: center; padding-block: 0.3rem; background: var(--wall); }
  .studio :global(.marking :is(button, input)) { scroll-margin-top: calc(35dvh + 8rem); }
  .shelf { flex-wrap: nowrap; justify-content: start; overflow-x: auto; }
  .shelf :global(.picture) { display: none; }
}
