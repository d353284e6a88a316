.segmented { background: #0d1f1a; font-style: normal; }
.segmented button { color: #f5ecd7; }
.segmented [aria-pressed="true"] { background: var(--gold); color: #2b1d08; }
