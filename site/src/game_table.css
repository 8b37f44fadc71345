.prompt {
  display: flex;
  flex-wrap: wrap;
  gap: 0 1rem;
  align-items: baseline;
  justify-content: space-between;
  padding: 0.6rem 1rem;
  border-radius: var(--radius);
  background: var(--muted);
}

.prompt p { margin: 0; font-weight: 600; overflow-wrap: anywhere }
.prompt .row { font-variant-numeric: tabular-nums }
.prompt.my-turn { background: var(--gold); color: var(--rind) }

.push {
  display: grid;
  gap: 0;
  place-content: center;
  justify-items: center;
  min-width: 0;
  height: max(var(--piece), 2.75rem);
  padding: 0;
  border: 0;
  background: var(--climate);
  color: #1d1713;
  font-size: calc(var(--unit) * 0.85);
  font-weight: 700;
}

.push:enabled:hover { filter: brightness(1.12) }
.push:disabled { background: #ffffff12; color: #ffffff73; opacity: 1 }

.prompt .row > :global(.time-left)::before { content: "·"; margin-inline-end: 0.5rem }
.caption { display: flex; gap: 0.4rem; align-items: center; margin: 0 0 -0.3rem; font-size: 0.85rem }
