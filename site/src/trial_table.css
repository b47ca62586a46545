.trials { font-size: 0.9rem; }
.trials :global(td) { height: auto; padding-block: 0.4rem; }
