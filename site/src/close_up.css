.close-up { width: min(42rem, 100vw - 1.5rem); max-width: none; }
.body { display: grid; grid-template-columns: minmax(0, 1fr); gap: 0.75rem; }
header { display: flex; align-items: center; justify-content: space-between; }
h2 { font-size: clamp(1.1rem, 4vw, 1.6rem); }
.stage { justify-self: center; width: min(100%, max(12rem, 100svh - 20rem)); }
.slider { display: flex; align-items: center; gap: 0.75rem; }
label { justify-self: center; }

.slider input {
  flex: 1;
  min-width: 0;
  height: 2rem;
  appearance: none;
  accent-color: var(--foreground);
  background: linear-gradient(90deg, var(--amber), var(--rule), var(--blue)) center / 100% 4px no-repeat;
}

/* The look's own track would be drawn over that one. */
.slider input::-webkit-slider-thumb { border-image: none; }
.slider input::-moz-range-track { background: none; }
.slider input::-moz-range-progress { background: none; }

/* The dialog mustn't change its size under a slider that's being dragged. */
p { min-height: 2lh; font-size: 0.9rem; text-align: center; text-wrap: balance; }

@media (max-width: 30rem) {
  p { min-height: 3lh; }
}

/* A sideways phone has no height to spare, so the switch goes beside the solid. */
@media (max-height: 32rem) and (orientation: landscape) {
  .body { grid-template-columns: minmax(0, 1fr) 12rem minmax(0, 1fr); }
  header, .slider, p { grid-column: 1 / -1; }
  .stage { grid-area: 2 / 2; }
  label { grid-area: 2 / 3; place-self: end; }
}

@media (forced-colors: active) {
  .slider input { forced-color-adjust: none; }
}
