.slider { display: grid; grid-template-columns: 3.3rem minmax(0, 1fr) 4.9rem; gap: 0.4rem; align-items: center; min-height: 1.8rem; }
.slider input { appearance: none; width: 100%; height: 1.6rem; min-height: 0; margin: 0; padding: 0; border: 0; background: linear-gradient(var(--track, var(--umber)) 0 0) center / 1px 12px no-repeat, linear-gradient(var(--track, #a8946c) 0 0) center / 100% 2px no-repeat; box-shadow: none; cursor: pointer; }
.slider input::-webkit-slider-runnable-track { height: auto; background: none; }
.slider input::-webkit-slider-thumb { appearance: none; width: 16px; height: 16px; margin: 0; border: 0; border-radius: 50%; background: var(--thumb, var(--umber)); box-shadow: none; }
.slider input::-moz-range-thumb { width: 16px; height: 16px; border: 0; border-radius: 50%; background: var(--thumb, var(--umber)); box-shadow: none; }
.slider input:disabled { opacity: 0.35; cursor: default; }
.reading { color: var(--umber); font-size: 0.9rem; font-style: italic; text-align: end; white-space: nowrap; }
.marked { --thumb: var(--ink); }
.marked .reading { color: var(--ink); font-weight: bold; }

@media (forced-colors: active) {
  .slider input { --track: CanvasText; --thumb: CanvasText; forced-color-adjust: none; }
  .marked input { --thumb: Highlight; }
  .slider input:disabled { --track: GrayText; --thumb: GrayText; }
}
