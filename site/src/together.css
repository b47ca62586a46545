.together {
  --column-width: 24rem;
  --gap: 2rem;
  padding: clamp(1rem, 3vw, 2rem);
  border: 1px solid var(--rule);
  border-radius: 1.25rem;
  background: var(--card);
}

.words { display: grid; align-content: start; gap: 0.75rem; }
h3 { margin-top: 0.75rem; font-size: 1.35rem; }
