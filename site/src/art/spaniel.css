.spaniel { --line: #3a2416; --ground: #fbf3e4; --points: var(--ground); --brow: transparent; }
.coat-blenheim { --patch: #b85c24; --wave: #7f3a12; }
.coat-ruby { --patch: #9e431b; --ground: #b85a28; --points: #c46a35; --wave: #642508; }
.coat-tricolor { --patch: #352c2c; --wave: #75686a; --brow: #d08a45; --line: #1d1412; }
.coat-black_and_tan { --patch: #302829; --ground: #403637; --points: #c47c3c; --wave: #72666a; --brow: #d08a45; --line: #140e0d; }
.coat-liver { --patch: #6b4130; --wave: #3c2015; }
.coat-lemon { --patch: #e2b063; --wave: #a8742c; }

path, circle, g { transition: d 0.35s ease, transform 0.35s ease; }
.spaniel path { stroke: var(--line); stroke-width: 1.3; stroke-linejoin: round; stroke-linecap: round; }
.ground { fill: var(--ground); }
.foreleg { mask: linear-gradient(transparent, #000 30%) stroke-box; }
.patch { fill: var(--patch); }
.points { fill: var(--points); }
.shadow { fill: color-mix(in srgb, var(--ground) 80%, #4a3020); }
.spaniel .bare { stroke: none; }
.sheen { fill: url(#sheen); }
.spaniel .waves { fill: none; stroke: var(--wave); stroke-width: 1.6; opacity: 0.75; }
.spaniel .lip { fill: none; stroke-width: 2; }
.spaniel .teeth { fill: #fff; stroke-width: 0.9; }
.nose { fill: #241a19; }
.spaniel .glint { fill: none; stroke: #fff8; stroke-width: 1.8; }
.spaniel .freckles { stroke-width: 1.8; opacity: 0.5; }
.eyebrow { fill: var(--brow); }
.white { fill: #fffaf0; stroke: var(--line); }
.iris { fill: #63351a; }
.pupil { fill: #170d09; }
.spark { fill: #fff; }
.spaniel .lid { fill: none; stroke-width: 2.2; }

.tracing { fill: none; stroke: #fff; stroke-width: 1.3; stroke-dasharray: 5 2; stroke-linejoin: round; filter: drop-shadow(0 0 0.4px #b3001b) drop-shadow(0 0 0.4px #b3001b) drop-shadow(0 0 0.4px #b3001b); }

/* Only a real dog moves. */
.alive .tail { transform-box: fill-box; transform-origin: 95% 90%; animation: wag 0.45s ease-in-out infinite alternate; }
.alive .eye { animation: blink 4.7s infinite; }
@keyframes wag { from { rotate: -5deg; } to { rotate: 12deg; } }
@keyframes blink { 0%, 95%, 100% { scale: 1 1; } 97.5% { scale: 1 0.08; } }

@media (prefers-reduced-motion: reduce) {
  path, circle, g { transition: none; }
  .alive .tail, .alive .eye { animation: none; }
}
