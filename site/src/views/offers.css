.kin { padding: 0.15rem 0.3rem; border-radius: 3px; background: var(--ink); font-size: 0.88rem; font-weight: bold; line-height: 1.2; text-align: center; }
.kinship { padding: 0.4rem 0.7rem; border-radius: 3px; background: var(--ink); line-height: 1.3; text-align: center; }
:global(.letter) b.smitten { color: #ffb3c1; }
.refusal { display: grid; gap: 0.5rem; align-self: start; justify-items: center; margin: 1.5rem 0.6rem; padding: 1.2rem 0.8rem 0.9rem; font-size: 0.95rem; line-height: 1.3; text-align: center; rotate: 2deg; }
.refusal strong { display: block; margin-bottom: 0.4rem; }
.refusal:nth-child(even) { rotate: -2deg; }
.seal { display: grid; place-content: center; width: 2.6rem; height: 2.6rem; border-radius: 48% 52% 45% 55%; background: var(--ink); box-shadow: inset 0 0 0 4px #a8343a, 0 1px 2px #0008; color: #f3c9bd; font-size: 1.3rem; font-style: italic; }
