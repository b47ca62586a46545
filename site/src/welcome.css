.welcome {
  display: grid;
  grid-template: "pitch practice" 1fr "invitation practice" 1fr / minmax(0, 27rem) minmax(0, 1fr);
  gap: 1.25rem 3rem;
  min-height: calc(100dvh - 4rem);
  padding-bottom: 2rem;
}

.pitch { grid-area: pitch; align-self: end; display: grid; gap: 1.25rem; }
h1 { font-size: clamp(2.1rem, 6vw, 4.5rem); }
.invitation { grid-area: invitation; align-self: start; display: grid; gap: 1.5rem; }
.start { height: 3.25rem; font-size: 1.05rem; }

.practice {
  grid-area: practice;
  display: flex;
  flex-direction: column;
  align-items: center;
  justify-content: center;
  gap: 0.75rem;
  text-align: center;
}

.layers { position: relative; width: min(100%, clamp(15rem, 100svh - 15rem, 40rem)); }
.reveal { position: absolute; inset: 0; opacity: 0; visibility: hidden; transition: 900ms; }
.reveal.shown { opacity: 1; visibility: visible; transition: 200ms; }

.choices { display: grid; grid-template-columns: repeat(6, 1fr); gap: 0.4rem; }
.choices button { padding: 0.2rem; border: 1px solid var(--border); border-radius: 0.75rem; }
.choices button:hover { background: var(--card); }
.choices [aria-pressed="true"] { border-color: var(--foreground); background: var(--card); }

@media (max-width: 54rem) {
  .welcome { grid-template: "pitch" "practice" "invitation" / minmax(0, 1fr); align-content: start; }
  .layers { max-width: 26rem; }
}

/* The solid underneath has the dark background, and has to show through. */
@media (forced-colors: active) {
  .reveal :global(canvas) { background: none; }
}
