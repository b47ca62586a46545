article { display: grid; grid-template-columns: minmax(0, 1fr); gap: 2.5rem; padding-bottom: 3rem; }

.summary { display: flex; flex-wrap: wrap; align-items: center; justify-content: space-between; gap: 1rem 3rem; }
.words { display: grid; flex: 1 1 22rem; gap: 1rem; max-width: 38rem; }
figure { flex: 0 1 21rem; margin: 0 auto; text-align: center; }

section { display: grid; grid-template-columns: minmax(0, 1fr); align-content: start; gap: 0.75rem; }
section > p { max-width: 44rem; }

.columns { --column-width: 28rem; --gap: 3rem; }

.swatch::before {
  content: "";
  display: inline-block;
  width: 0.7em;
  height: 0.7em;
  margin-right: 0.5em;
  border-radius: 0.15em;
  background: var(--tone);
}
