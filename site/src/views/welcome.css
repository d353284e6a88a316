main { display: grid; grid-template-columns: 1.35fr 1fr; gap: 2rem 2.5rem; place-content: center; align-items: center; max-width: 74rem; min-height: 100dvh; margin: auto; padding: 1.5rem; }
hgroup { grid-column: 1 / -1; text-align: center; }
h1 { color: var(--gold); font-size: clamp(2.2rem, 6vw, 4rem); font-style: italic; font-weight: normal; line-height: 1.1; }
hgroup p { color: var(--faint); font-size: 1.2rem; }
.pair { display: grid; grid-template-columns: 1fr 1fr; gap: clamp(0.7rem, 2vw, 1.5rem); }
figcaption { margin-top: 0.6rem; color: inherit; font-size: 1.2rem; font-style: italic; text-align: center; }
.letter { display: grid; gap: 0.7rem; padding: 1.6rem; }
.signature { font-style: italic; text-align: end; }
form { display: grid; grid-template-columns: 1fr 7rem; gap: 0.4rem 0.8rem; align-items: end; padding-top: 0.8rem; border-top: 1px solid #0003; }
form > small, form > p { grid-column: 1 / -1; margin: 0; }
form > button { width: 100%; align-self: end; }

@media (max-width: 52rem) {
  main { grid-template-columns: 1fr; gap: 1.2rem; padding: 1rem; }
  .letter { padding: 1.1rem; }
}
