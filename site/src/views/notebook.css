.unstudied { display: grid; gap: 1rem; justify-items: center; padding: 1.5rem; color: var(--faint); font-style: italic; text-align: center; }
.unstudied > :global(.picture) { width: 13rem; }
