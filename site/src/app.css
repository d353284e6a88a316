.masthead { display: flex; flex-wrap: wrap; gap: 0.3rem 1.5rem; align-items: center; padding: 0.5rem 1.25rem; border-bottom: 1px solid var(--rule); background: #0005; }
.title { color: var(--gold); font-size: 1.4rem; font-style: italic; }
.rooms { border: 0; box-shadow: none; }
.calendar { display: flex; gap: 0.7rem; align-items: center; margin: 0 0 0 auto; }
.calendar strong { font-size: 1.2rem; }
.calendar small { color: var(--faint); }
.years { display: flex; gap: 6px; }
.years span { width: 7px; height: 7px; border: 1px solid var(--gold); rotate: 45deg; }
.years .past { background: var(--gold); }

main { max-width: 92rem; margin: auto; padding: 1.25rem 1.25rem 0; }
.kennel { display: grid; grid-template-columns: 15rem minmax(0, 1fr); gap: 1.5rem; align-items: start; }

@media (max-width: 62rem) {
  .masthead { gap: 0.2rem 0.6rem; padding: 0.5rem 0.75rem 0; }
  .title { font-size: 1.15rem; }
  .rooms { order: 1; width: 100%; justify-content: space-around; }
  .calendar small { display: none; }
  .years { gap: 4px; }
  .years span { width: 5px; height: 5px; }
  main { padding: 0.75rem 0.75rem 0; }
  .kennel { grid-template-columns: minmax(0, 1fr); gap: 1rem; }
}

/* Unless the window is wide, the sidebar would crowd the easels or push the sliders out of sight. */
@media (max-width: 76rem) {
  .kennel:has(:global(.studio)) { display: block; }
  .kennel:has(:global(.studio)) > :global(aside) { display: none; }
}

@media (forced-colors: active) {
  .years .past { background: CanvasText; }
}
