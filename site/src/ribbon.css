.ribbon {
  display: flex;
  width: 100%;
  height: var(--ribbon-height, 0.5rem);
  overflow: hidden;
  border-radius: 0.2rem;
  background: var(--muted);
}

span { flex: none; background: var(--tone); }
