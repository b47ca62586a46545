.frame { max-width: 76rem; margin: auto; padding: 0 clamp(1rem, 4vw, 2.5rem); }

/* The page can be scrolled clear of the notice. */
.frame:has(:global(.unsaved)) { padding-bottom: 6rem; }

header { display: flex; align-items: center; column-gap: 1rem; }
a { color: var(--muted-foreground); text-decoration: none; }
a:hover { color: var(--foreground); }
.home { display: flex; flex: none; align-items: center; gap: 0.6rem; font: 1.1rem var(--font-heading); }
nav { display: flex; align-items: center; gap: 0.25rem; height: 4rem; margin-inline-start: auto; }
nav a { padding: 0.5rem 0.9rem; border-radius: 2rem; }
nav [aria-current] { background: var(--card); color: var(--foreground); }
.picker { min-width: 0; }

@media (max-width: 44rem) {
  header { flex-wrap: wrap; column-gap: 0; }
  .picker { flex-basis: 100%; margin-bottom: 0.75rem; }
}

@media (max-width: 36rem) {
  .home span { display: none; }
}
