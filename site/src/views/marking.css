.marking { display: grid; gap: 0.35rem; padding: 1rem 1.1rem; }
h2 { font-size: 1.2rem; }
.help { margin-bottom: 0.3rem; font-size: 0.9rem; font-style: italic; }
.marking :global(input) { accent-color: var(--ink); }
.tick { font-size: 1rem; font-weight: normal; }

.progress { display: grid; align-content: start; min-height: 4.4rem; margin-top: 0.4rem; padding-top: 0.5rem; border-top: 1px solid #0003; color: var(--ink); line-height: 1.3; }
.done { color: #23602c; }
.row :global(button) { border-color: #0003; background: #fff6; }
.row :global(button)[aria-pressed="true"] { background: var(--ink); color: #fff; }
.progress :global(q), .doubt, .caution { color: var(--sepia); font-size: 0.92rem; font-style: italic; }
