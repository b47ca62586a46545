.timeline { --ribbon-height: 3rem; }
.flip { fill: var(--foreground); }
.hints { margin-top: 0.5rem; }
rect { fill: var(--tone); fill-opacity: 0.3; stroke: var(--background); stroke-width: 2; }
text { fill: var(--muted-foreground); font-size: 0.8rem; text-anchor: middle; }

@media (forced-colors: active) {
  rect { stroke: var(--tone); }
}
