.frame { max-width: 76rem; margin: auto; padding: 0 clamp(1rem, 4vw, 2.5rem); }
header { display: flex; align-items: center; justify-content: space-between; height: 4rem; }
a { color: var(--muted-foreground); text-decoration: none; }
a:hover { color: var(--foreground); }
.home { display: flex; align-items: center; gap: 0.6rem; font: 1.1rem var(--font-heading); }
