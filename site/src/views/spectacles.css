.segmented { background: var(--deep-shade); font-style: normal; }
.segmented button { color: var(--cream); }
.segmented [aria-pressed="true"] { background: var(--gold); color: var(--on-gold); }
