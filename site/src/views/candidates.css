.origin { margin-top: -0.35rem; color: var(--faint); font-size: 0.82rem; font-style: italic; line-height: 1.2; text-align: center; }
.closer { position: relative; z-index: 2; align-self: center; margin-top: auto; color: var(--gold); font-size: 0.88rem; text-decoration: underline; }
.letter { color: var(--faint); font-size: 0.84rem; line-height: 1.25; }
.letter :global(b) { color: var(--cream); }

@media (min-width: 78rem) {
  .spectacles { position: absolute; top: 0; right: 0; }
}
