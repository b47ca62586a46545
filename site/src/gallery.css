header { display: flex; flex-wrap: wrap; align-items: end; justify-content: space-between; gap: 1rem 2rem; margin-top: 1rem; }
.words { display: grid; gap: 0.75rem; max-width: 42rem; }
.row { --gap: 1.5rem; }

ul {
  display: grid;
  grid-template-columns: repeat(auto-fill, minmax(min(100%, 19rem), 1fr));
  gap: 1.25rem;
  margin: 0;
  padding: 2rem 0 3rem;
}

li {
  display: grid;
  grid-template-columns: 1fr auto;
  align-content: start;
  align-items: center;
  padding: 1.25rem;
  border: 1px solid transparent;
  border-radius: 1.25rem;
  background: var(--card);
}

.look { padding: 0; cursor: zoom-in; grid-column: 1 / -1; justify-self: center; width: min(100%, 19rem); }
.caption { grid-column: 1 / -1; font-size: 0.9rem; }
.own { border-color: var(--rule); }
.own .caption { color: var(--foreground); }
