.ribbon {
  display: flex;
  width: 100%;
  height: var(--ribbon-height, 0.5rem);
  overflow: hidden;
  border-radius: 0.2rem;
  background: var(--muted);
}

span { flex: none; background: var(--tone); }

@media (forced-colors: active) {
  .ribbon { outline: 1px solid CanvasText; background: Canvas; }
}
