.timeline { --ribbon-height: 3rem; }
.flip { fill: var(--foreground); }
.hints { margin-top: 0.5rem; }
rect { fill: var(--tone); fill-opacity: 0.3; stroke: var(--background); stroke-width: 2; }

/* The outline keeps a label readable where the balance line runs behind it. */
text {
  fill: var(--muted-foreground);
  stroke: var(--background);
  stroke-width: 6;
  stroke-linejoin: round;
  paint-order: stroke;
  font-size: 0.8rem;
  text-anchor: middle;
}
