@import "stet/look";

@palette { color: #5b7bb8; gray: cool; buttons: ink }

/* The page is always dark, since its shading makes near wires brighter than far ones. */
:root {
  --font-size: 16px;
  --font-heading: "Iowan Old Style", "Palatino Linotype", Palatino, Georgia, "Liberation Serif", serif;
  --dark-background: #0b0e14;
  --background: light-dark(white, var(--dark-background));
  --card: light-dark(white, #131821);
  --popover: light-dark(white, #131821);
  --radius: 0.75rem;
  --rule: #3a4252;

  /* These are the hues in paint.stet. */
  --amber: oklch(0.77 0.14 70);
  --blue: oklch(0.77 0.13 240);
  --undecided: oklch(0.5 0.015 260);
}

.amber { --tone: var(--amber); }
.blue { --tone: var(--blue); }
.undecided { --tone: var(--undecided); }
b.amber, b.blue { color: var(--tone); }

h1, h2, h3, p { margin: 0; }
h1, h2, h3 { font-family: var(--font-heading); font-weight: 400; letter-spacing: -0.01em; }
h1 { font-size: clamp(2rem, 4.5vw, 3.1rem); line-height: 1.05; }
h2 { font-size: 1.6rem; }
.lead { font-size: 1.2rem; line-height: 1.5; }
.empty { gap: 1rem; padding-block: 22vh; }
canvas { display: block; width: 100%; height: auto; }

/* A viewer's name can be one long word. */
.empty, dialog.confirm h2 { overflow-wrap: anywhere; }
.empty button { height: auto; white-space: normal; }

/* What the two charts share. */
.chart { display: block; width: 100%; overflow: visible; }
.chart .axis { stroke: var(--rule); }
.chart .balance { stroke: var(--foreground); stroke-dasharray: 5 5; }

/* Each label has no width of its own, so that they're evenly spaced whatever they say. */
.ticks { display: flex; justify-content: space-between; color: var(--muted-foreground); font-size: 0.8rem; }
.ticks > * { display: flex; justify-content: center; width: 0; white-space: nowrap; }
.ticks > :first-child { justify-content: start; }
.ticks > :last-child { justify-content: end; }

@media (forced-colors: active) {
  :root { --undecided: oklch(0.6 0 0); }

  /* A high-contrast theme replaces most colors by itself, but not these elements'. */
  .chart, [type="range"], [aria-current], [aria-pressed="true"] {
    --background: Canvas;
    --card: Canvas;
    --foreground: CanvasText;
    --muted-foreground: CanvasText;
    --rule: CanvasText;
    --ring: CanvasText;
  }

  /* These colors carry a meaning, so the theme mustn't replace them. */
  .ribbon, .swatch::before, b.amber, b.blue, canvas { forced-color-adjust: none; }

  /* On white, a brighter wire would look fainter. */
  canvas { background: var(--dark-background); }

  .chart .balance { stroke-width: 2; }
  [aria-current], [aria-pressed="true"] { box-shadow: 0 0 0 3px Highlight; }
  button:disabled { opacity: 1; }
}

@media (forced-colors: active) and (prefers-color-scheme: light) {
  :root { --amber: oklch(0.56 0.13 65); --blue: oklch(0.5 0.15 250); }
}
