.deductions { color: var(--faint); font-size: 0.82rem; font-style: italic; line-height: 1.2; text-align: center; }
.met { display: flex; gap: 0.5rem; justify-content: center; align-items: center; }
.met > :global(.picture) { flex: none; width: 4.5rem; }
.met p { display: grid; color: var(--faint); font-size: 0.8rem; line-height: 1.1; text-align: center; }

/* The stake heads the card, so that a short window doesn't hide it behind the way in to the judging. */
.stake { display: grid; order: -1; line-height: 1.2; text-align: center; }
.stake small { color: var(--faint); }
.stake strong { margin-top: 0.3rem; padding: 0.3rem; border: 1px solid var(--gold); border-radius: 4px; color: var(--gold); }
.taken strong { background: var(--gold); color: var(--on-gold); }

@media (forced-colors: active) {
  .taken strong { forced-color-adjust: none; border-color: Highlight; background: Highlight; color: HighlightText; }
}
