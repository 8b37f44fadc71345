.player { display: inline-flex; gap: 0.4rem; align-items: center; max-width: 100%; vertical-align: middle }
.player :global(bdi) { overflow: hidden; text-overflow: ellipsis }
