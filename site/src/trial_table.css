.trials { font-size: 0.9rem; }
.trials :global(td) { height: auto; padding-block: 0.4rem; }

@media (max-width: 32rem) {
  .trials :global(:is(th, td)) { padding-inline: 0.15rem; font-size: 0.78rem; }
  .trials :global(th button) { gap: 0; margin-inline: 0; padding-inline: 0; font-size: inherit; }
}
