/* This looks like Stet's own notices. */
.unsaved {
  inset: auto 1rem 1rem;
  max-width: min(32rem, 100vw - 2rem);
  margin: 0 auto;
  padding: 0 1rem;
  border: 0;
  border-radius: 1rem;
  background: var(--foreground);
  box-shadow: var(--shadow-md);
  color: var(--background);
}

p { display: flex; align-items: center; gap: 1em; }
button { min-height: 1.5rem; padding: 0; background: none; color: inherit; text-decoration: underline; }

@media (forced-colors: active) {
  .unsaved { padding: 0.5rem 1rem; border: 2px solid; }
  button { padding-inline: 0.5rem; }
}
