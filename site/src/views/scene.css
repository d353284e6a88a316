.scene { position: relative; display: flex; flex-direction: column; gap: 1rem; min-height: calc(100dvh - 4.7rem); }
h1 { color: var(--gold); font-size: 1.8rem; font-style: italic; font-weight: normal; line-height: 1.15; }
.lead { margin-top: 0.2rem; color: inherit; font-size: 1.05rem; }

.onward { position: sticky; z-index: 3; bottom: 0; display: flex; gap: 1rem; justify-content: space-between; align-items: center; margin-top: auto; padding: 0.6rem 0.6rem 0.6rem 1rem; border: 1px solid var(--rule); border-bottom: 0; border-radius: 6px 6px 0 0; background: var(--deep-shade); }
.onward p { color: var(--faint); font-style: italic; }
.onward button { flex: none; max-width: 100%; white-space: normal; overflow-wrap: anywhere; }
/* A name that's too long to keep could be of any length. */
.onward button:disabled { display: block; overflow: hidden; text-overflow: ellipsis; white-space: nowrap; }
.onward:has(:global(input)) { flex-wrap: wrap; row-gap: 0.5rem; }
.onward:has(:global(input)) p { flex: 1 1 0; }

/* A control that takes the focus is scrolled clear of that bar. */
.scene :global(:is(button, input):not(.onward *)) { scroll-margin-bottom: var(--bar-room, 5rem); }

.choices { display: grid; grid-template-columns: repeat(auto-fit, minmax(10.2rem, 1fr)); gap: 0.6rem; margin: 0; padding: 0; list-style: none; }
.choice { position: relative; display: flex; flex-direction: column; gap: 0.4rem; margin: 0; padding: 0.6rem; border: 1px solid var(--rule); border-radius: 6px; background: var(--panel); transition: border-color 0.15s, background 0.15s; }
.choice > :global(.picture) { width: 100%; max-width: 13rem; margin-inline: auto; }
.choice:hover { border-color: var(--gold); }
.chosen { border-color: var(--gold); background: var(--chosen); box-shadow: 0 0 0 2px var(--gold); }
.chosen::after { content: "✓"; position: absolute; top: -0.6rem; right: -0.4rem; display: grid; place-content: center; width: 1.9rem; height: 1.9rem; border: 2px solid var(--gold); border-radius: 50%; background: var(--ink); }
h2 { font-size: 1.05rem; line-height: 1.2; }
.choose { position: static; width: 100%; padding: 0; background: none; font: inherit; text-align: center; white-space: normal; }
.choose::after { content: ""; position: absolute; z-index: 1; inset: 0; cursor: pointer; }

@media (max-width: 40rem) {
  h1 { font-size: 1.5rem; }
  .onward { justify-content: center; padding: 0.5rem; }
  .onward p { display: none; }
  .onward button { width: 100%; }
  .choices { grid-template-columns: repeat(2, minmax(0, 1fr)); }
}

@media (forced-colors: active) {
  .chosen { border-color: Highlight; outline: 3px solid Highlight; }
}
