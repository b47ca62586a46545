.measure {
  display: flex;
  flex-direction: column;
  align-items: center;
  justify-content: space-between;
  gap: 0.75rem;
  min-height: calc(100svh - 4rem);
  padding-bottom: 0.75rem;
}

/* The height is fixed, so that the solid and the keys stay put when the words change. */
.prompt { display: grid; align-content: center; gap: 0.3rem; height: 4rem; text-align: center; }
h1 { font-size: clamp(1.2rem, 4vw, 1.9rem); }
.stage { width: min(100%, clamp(12rem, 100svh - 19.5rem, 40rem)); }

.progress {
  display: flex;
  flex-wrap: wrap;
  align-items: center;
  justify-content: space-between;
  gap: 0.4rem;
  width: min(100%, 38rem);
  margin-top: 0.4rem;
  font-variant-numeric: tabular-nums;
}

.whose { display: flex; flex: 1 1 0; align-items: center; justify-content: end; gap: 0.3rem; min-width: 0; }
.whose span { overflow: hidden; text-overflow: ellipsis; white-space: pre; }
.running :global(.ribbon) { opacity: 0.55; }

/* On a phone that's held sideways, the keys go under the thumbs. The progress goes below them, which
   leaves the solid all the rest of the height. */
@media (max-height: 30rem) and (orientation: landscape) {
  .measure {
    --side: calc(100svh - 7rem);
    display: grid;
    grid-template: 3rem var(--side) / 100%;
    justify-items: center;
    gap: 0;
    padding: 0;
  }

  .prompt { gap: 0; height: 3rem; }
  h1 { font-size: 1.2rem; }
  .stage { grid-area: 2 / 1; width: var(--side); }
  .measure :global(div.keys) { grid-area: 2 / 1; gap: var(--side); width: 100%; margin-bottom: 3rem; }

  .progress {
    display: grid;
    grid-area: 2 / 1;
    grid-template: "ribbon . whose" "count . pause" / minmax(0, 1fr) var(--side) minmax(0, 1fr);
    align-self: end;
    gap: 0;
    width: 100%;
    margin: 0 0 0.5rem;
  }

  .count { grid-area: count; }
  .whose { grid-area: whose; }
  .progress button { grid-area: pause; justify-self: end; }
}

@media (forced-colors: active) {
  .running :global(.ribbon) { opacity: 1; }
}
