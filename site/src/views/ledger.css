.ledger { --border: var(--rule); --muted-foreground: var(--faint); margin: 0; border-radius: 6px; background: #12271f; }
.ledger :global(:is(tr, th, td)) { --row-background: #12271f; background: #12271f; }
