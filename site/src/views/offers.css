.origin { margin-top: -0.35rem; color: var(--faint); font-size: 0.82rem; font-style: italic; line-height: 1.2; text-align: center; }
.letter { color: var(--faint); font-size: 0.84rem; line-height: 1.25; }
.letter b { color: #f5ecd7; }
.letter .smitten { color: #ffb3c1; }
.refusal { margin-block: -0.4rem; color: var(--faint); font-size: 0.95rem; }

@media (min-width: 78rem) {
  .spectacles { position: absolute; top: 0; right: 0; }
}
