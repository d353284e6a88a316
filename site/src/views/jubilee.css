.judgment { display: grid; grid-template-columns: 1fr minmax(16rem, 1.1fr) 1fr; gap: 1rem 2.5rem; align-items: center; width: 100%; max-width: 62rem; margin-inline: auto; }
figcaption { margin-top: 0.4rem; color: inherit; font-size: 1.1rem; font-style: italic; text-align: center; }
.presented > :global(.picture) { box-shadow: 0 0 3rem #e6c36a66; }
.verdict { display: grid; gap: 0.8rem; font-size: 1.1rem; text-align: center; }
.total b { color: var(--gold); font-size: 4.5rem; line-height: 1; }
.verdict h2 { padding-block: 0.6rem; border-block: 1px solid var(--rule); color: var(--gold); font-size: 1.5rem; line-height: 1.2; }
.verdict small { display: block; color: var(--faint); font-size: 0.95rem; font-style: italic; font-weight: normal; }

.part { margin-top: 1rem; border-bottom: 1px solid var(--rule); color: var(--gold); font-size: 1.35rem; font-style: italic; font-weight: normal; }
ol, ul { display: grid; gap: 0.8rem; margin: 0; padding: 0; list-style: none; text-align: center; }
li { display: flex; flex-direction: column; gap: 0.3rem; margin: 0; }
.line { grid-template-columns: repeat(8, minmax(0, 1fr)); }
.line b { display: block; line-height: 1; color: var(--gold); }
.unmasked { grid-template-columns: repeat(5, minmax(0, 1fr)); gap: 1.5rem; }
.caught { color: var(--faint); font-size: 0.9rem; }
.farewell { display: grid; gap: 0.7rem; justify-items: center; padding-block: 1rem 2.5rem; text-align: center; }

@media (max-width: 48rem) {
  .judgment { grid-template-columns: 1fr 1fr; gap: 1rem; }
  .verdict { grid-area: 2 / 1 / auto / -1; }
  .line { grid-template-columns: repeat(4, minmax(0, 1fr)); gap: 0.5rem; font-size: 0.85rem; }
  .unmasked { grid-template-columns: repeat(2, minmax(0, 1fr)); gap: 1rem; }
}
