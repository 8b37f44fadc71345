.home { display: grid; grid-template-columns: minmax(0, 1fr) 21rem; gap: 2rem; align-items: start }
.cave-cards { display: grid; gap: 0.75rem; margin: 0; padding: 0; list-style: none }

@media (width < 52rem) {
  .home { grid-template-columns: minmax(0, 1fr) }
}

.cave-card { position: relative; display: flex; flex-wrap: wrap; gap: 0.5rem 1rem; align-items: center }
.cave-card:hover { border-color: var(--primary) }
.cave-card > div { flex: 1 1 12rem; min-width: 0 }
.cave-card h3, .cave-card p { margin: 0 }
.cave-card a { color: inherit; text-decoration: none }
.cave-card a::after { content: ""; position: absolute; inset: 0 }
.tokens { display: flex; gap: 0.2rem; font-size: 0.85rem }
