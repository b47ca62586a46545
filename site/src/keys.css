.keys { display: grid; grid-template-columns: 1fr 1fr; gap: 1rem; width: min(100%, 38rem); }

.key {
  display: flex;
  align-items: center;
  justify-content: center;
  gap: 0.25rem 0.75rem;
  min-height: 4rem;
  padding: 0.5rem 0.75rem;
  border: 1px solid color-mix(in oklab, var(--tone) 35%, transparent);
  border-radius: 1rem;
  background: var(--card);
  touch-action: none;
  -webkit-touch-callout: none;
  -webkit-user-select: none;
  user-select: none;
}

.key.blue { flex-direction: row-reverse; }
.key b { color: var(--tone); }
.key :global(canvas) { width: 4.5rem; }

.key[aria-pressed="true"] {
  border-color: var(--tone);
  background: color-mix(in oklab, var(--tone) 18%, var(--card));
}

kbd {
  display: grid;
  flex: none;
  place-items: center;
  width: 2.25rem;
  height: 2.25rem;
  border-radius: 0.5rem;
  color: var(--foreground);
  font: 1.1rem var(--font-sans);
}

[aria-pressed="true"] kbd { background: var(--tone); color: var(--background); }

@media (max-width: 68rem) {
  .key:has(:global(canvas)) { flex-wrap: wrap; }
  .key:has(:global(canvas)) span { width: 100%; text-align: center; }
}

@media (pointer: coarse) {
  .key { min-height: 6rem; }
  kbd { display: none; }
}

@media (forced-colors: active) {
  .key[aria-pressed="true"] { background: Canvas; color: CanvasText; }
}
