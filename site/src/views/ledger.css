.ledger { --border: var(--rule); --muted-foreground: var(--faint); margin: 0; border-radius: 6px; background: var(--shade); }
.ledger :global(:is(tr, th, td)) { --row-background: var(--shade); background: var(--shade); }
