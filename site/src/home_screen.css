.home { display: grid; grid-template-columns: minmax(0, 1fr) 21rem; gap: 2rem; align-items: start }
.cave-cards { display: grid; gap: 0.75rem; margin: 0; padding: 0; list-style: none }
.empty { padding-block: 4rem; border: 2px dashed var(--border); border-radius: 1.25rem }
.recent { margin-top: 1rem }

@media (width < 52rem) {
  .home { grid-template-columns: minmax(0, 1fr) }
}
