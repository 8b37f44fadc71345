.scores { padding: 0.9rem 0.5rem 0.5rem }
h2 { margin: 0 0.5rem 0.4rem; font-size: 1.1rem }
ol { margin: 0; padding: 0; list-style: none }
li { display: flex; gap: 0.65rem; align-items: center; padding: 0.35rem 0.5rem; border-radius: 0.5rem }
li[aria-current] { background: color-mix(in oklab, var(--seat) 16%, transparent) }
small { color: var(--muted-foreground) }
.racked { font-size: 0.875rem; font-weight: 600 }
.score { font-size: 1.4rem; font-variant-numeric: tabular-nums }
