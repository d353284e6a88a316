.gauges { display: grid; gap: 1px; margin: 0; font-size: 0.82rem; line-height: 1.35; }
.gauges > div { display: grid; grid-template-columns: 3.3em 1fr; gap: 0.3rem; }
dt { color: var(--faint); font: inherit; text-align: start; }
dd { display: grid; grid-template-columns: 1fr 4.2em; gap: 0.3rem; align-items: center; margin: 0; }
.fault { text-align: end; white-space: nowrap; }

.track { position: relative; height: 6px; border-radius: 3px; background: #0005; }
.track::after { content: ""; position: absolute; inset: -3px calc(50% - 1px); background: var(--gold); }
.unknown { background: repeating-linear-gradient(135deg, #0005 0 3px, #e9806e99 3px 6px); }
.bar { position: absolute; inset-block: 0; background: #e2b457; transition: left 0.35s, width 0.35s; }
.slight { background: #9ccb8a; }
.grave { background: #e9806e; }

@media (forced-colors: active) {
  .track { forced-color-adjust: none; outline: 1px solid CanvasText; background: none; }
  .track::after { background: CanvasText; }
  .unknown { background: repeating-linear-gradient(135deg, Canvas 0 3px, CanvasText 3px 5px); }
  .bar { background: Highlight; }
}
