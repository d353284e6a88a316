@import "stet/look";

@palette { color: #c9a24a; gray: warm }

/* The page is a picture gallery, with striped green silk on the walls. Each view has a sheet of its own. */
:root {
  --font-sans: "Iowan Old Style", "Palatino Linotype", Palatino, "Book Antiqua", Georgia, "Liberation Serif", serif;
  --font-heading: var(--font-sans);
  --font-size: 1rem;
  --radius: 4px;
  --gold: #e6c36a;
  --faint: #bcc7b4;
  --rule: #e6c36a38;
  --panel: #0d1f1ab8;
  --wall: #19332b;
  --shade: #12271f;
  --deep-shade: #0d1f1a;
  --chosen: #3b4428;
  --cream: #f5ecd7;
  --amiss: #ffc2b0;
  --on-gold: #2b1d08;
  --sepia: #33261a;
  --umber: #6d5a3c;
  --ink: #8c1d24;
}

body {
  background:
    radial-gradient(ellipse 70% 60% at 50% 0, #e6c36a1c, transparent) no-repeat,
    repeating-linear-gradient(90deg, #ffffff06 0 36px, transparent 36px 40px, #ffffff06 40px 42px, transparent 42px 78px),
    var(--wall);
  min-height: 100dvh;
}

#top { color: var(--cream); background: none; }
h1, h2, h3, p, figure { margin: 0; letter-spacing: normal; }
/* A dog's name may be one word that's wider than its card. */
h1, h2, h3, p, figcaption { overflow-wrap: anywhere; }
[tabindex="-1"]:focus { outline: none; }

button.primary { padding: 0.6rem 1.4rem; border-color: #8a6820; background: linear-gradient(#f0d384, #cfa548); color: var(--on-gold); font-size: 1.05rem; font-weight: bold; }
button.primary:enabled:hover { filter: brightness(1.08); }

[role="tab"] { color: var(--faint); font-size: 1.05rem; }
[role="tab"][aria-selected="true"] { border-color: var(--gold); color: var(--gold); }
[role="tabpanel"] { margin: 0; padding: 0; }

dialog { border: 1px solid var(--rule); background: var(--shade); color: inherit; }

/* A question stays above the bar at the foot of a short window, so that a second press there can't answer it. */
@media (max-height: 30rem) {
  dialog:has(.confirm-buttons) { bottom: 6rem; max-height: calc(100dvh - 6.5rem); padding-block: 0.75rem; }
}

/* A number of points, or a stake. A quiet one is beside another that matters more. */
.large-figure { color: var(--gold); font-size: 1.45rem; }
.large-figure.quiet { color: inherit; font-weight: normal; }

.parchment { border-radius: 3px; background: radial-gradient(circle at 30% 20%, #fbf3dd, #ecdcb6); color: var(--sepia); box-shadow: 0 4px 14px #0006; }

/* High contrast takes away backgrounds and shadows, so whatever relies on one is given the system's colors.
   Stet's look exempts what's pressed or selected, where the page's own colors would otherwise show. */
@media (forced-colors: active) {
  #top :is([aria-pressed="true"], [role="tab"][aria-selected="true"]) { border-color: Highlight; outline-color: CanvasText; background: Highlight; color: HighlightText; }
  #top [aria-pressed="true"] * { color: inherit; }
  #top :disabled { opacity: 1; }
}
