.runs { margin: 0; padding: 0; outline: none; --ribbon-height: 0.9rem; }
li { display: flex; align-items: center; gap: 0.5rem; padding-bottom: 0.25rem; }

a {
  display: grid;
  flex: 1;
  grid-template-columns: 17rem minmax(0, 1fr);
  align-items: center;
  gap: 0.4rem 1rem;
  padding: 0.6rem 1rem;
  border: 1px solid transparent;
  border-radius: var(--radius);
  color: inherit;
  text-decoration: none;
}

a:hover, a[aria-current] { background: var(--card); }
a[aria-current] { border-color: var(--border); }
.counting { display: grid; justify-items: end; padding-inline: 0.5rem; white-space: nowrap; }

@media (max-width: 54rem) {
  a { grid-template-columns: minmax(0, 1fr); }
}

@media (max-width: 36rem) {
  li { flex-wrap: wrap; gap: 0; padding-bottom: 0.75rem; }
  a { flex-basis: 100%; }
  .counting { display: flex; flex: 1; flex-wrap: wrap; align-items: baseline; gap: 0 0.75rem; padding-inline: 1rem 0; }
  .counting small { margin-top: 0; }

  /* Otherwise the label's baseline is its switch's, and not that of its words. */
  label { align-items: baseline; }
  input { align-self: center; }
}

@media (forced-colors: active) {
  a[aria-current] { color: CanvasText; }
}
