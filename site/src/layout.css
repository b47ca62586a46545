.frame { max-width: 76rem; margin: auto; padding: 0 clamp(1rem, 4vw, 2.5rem); }
header { display: flex; align-items: center; justify-content: space-between; height: 4rem; }
a { color: var(--muted-foreground); text-decoration: none; }
a:hover { color: var(--foreground); }
.home { display: flex; align-items: center; gap: 0.6rem; font: 1.1rem var(--font-heading); }
nav { display: flex; gap: 0.25rem; }
nav a { padding: 0.5rem 0.9rem; border-radius: 2rem; }
nav [aria-current] { background: var(--card); color: var(--foreground); }

@media (max-width: 36rem) {
  .home span { display: none; }
}
