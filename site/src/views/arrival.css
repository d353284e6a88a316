/* The curtain is drawn aside a moment after the scene opens. */
.curtain { position: absolute; inset: 0 0 auto; aspect-ratio: 4 / 5; overflow: hidden; border-radius: 50% 50% 2% 2% / 22% 22% 1.6% 1.6%; pointer-events: none; }
.curtain::before, .curtain::after { content: ""; position: absolute; inset: 0 50% 0 0; background: repeating-linear-gradient(90deg, #6d121b 0, #a82a33 9%, #6d121b 20%); transform-origin: left; scale: 0.1 1; animation: draw-aside 1.1s 0.7s ease-in-out backwards; }
.curtain::after { inset: 0 0 0 50%; transform-origin: right; }
@keyframes draw-aside { from { scale: 1 1; } }

@media (prefers-reduced-motion: reduce) {
  .curtain::before, .curtain::after { animation: none; }
}
