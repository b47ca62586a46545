.plot { display: grid; grid-template-columns: auto minmax(0, 1fr); gap: 1rem 0.75rem; padding: 1rem 0.5rem 0 0; }
.hint-axis { grid-column: 2; }

.shares {
  display: flex;
  flex-direction: column;
  justify-content: space-between;
  color: var(--muted-foreground);
  font-size: 0.8rem;
  line-height: 0;
  text-align: end;
}

svg { overflow: visible; }
polyline { fill: none; stroke: var(--foreground); stroke-width: 2; vector-effect: non-scaling-stroke; }
circle { fill: var(--tone); stroke: var(--background); stroke-width: 1.5; }
