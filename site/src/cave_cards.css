.cave-card { position: relative; display: flex; flex-wrap: wrap; gap: 0.5rem 1rem; align-items: center; padding: 0.9rem 1.25rem }
.cave-card:hover { border-color: var(--primary) }
.cave-card.my-turn { background: color-mix(in oklab, var(--gold) 18%, var(--card)) }
.cave-card > div { flex: 1 1 10rem; min-width: 0 }
h3 { margin: 0; font-size: 1.2rem }
p { margin: 0; overflow-wrap: anywhere }

/* The link covers the whole card. */
a { color: inherit; text-decoration: none }
a::after { content: ""; position: absolute; inset: 0 }

.tokens { font-size: 0.85rem; white-space: nowrap }
.tokens > :global(*) { margin-inline-start: 0.2rem; vertical-align: middle }
.state { display: grid; gap: 0.15rem; justify-items: end; min-width: 7.5rem; max-width: 100% }
.state .badge { white-space: normal; overflow-wrap: anywhere }
