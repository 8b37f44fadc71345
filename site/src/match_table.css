.match-table { padding: 0.9rem 0.75rem }
h2 { margin: 0 0.25rem 0.4rem; font-size: 1.1rem }

/* Five games and a total have to fit beside a name, on a phone and in a game's side column. */
.match-table :global(:is(th, td)) { min-width: 1.8rem; padding-inline: 0.25rem; font-variant-numeric: tabular-nums }
.match-table :global(:is(th, td):first-child) { width: 100%; max-width: 0 }
.player { display: flex; gap: 0.4rem; align-items: center }
.player :global(bdi) { overflow: hidden; text-overflow: ellipsis; white-space: nowrap }

.games { --gap: 0.25rem 0.75rem; margin: 0.6rem 0.25rem 0; font-size: 0.875rem }
