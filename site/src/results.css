.finale {
  display: grid;
  grid-template-columns: repeat(auto-fit, minmax(min(18rem, 100%), 1fr));
  gap: 1.5rem 3rem;
  align-items: center;
  padding: clamp(1rem, 4vw, 2.25rem);
  border: 0;
  border-radius: 1.75rem 1.75rem var(--radius) var(--radius);
  background: var(--cave);
  color: var(--cave-text);
}

.verdict { display: grid; gap: 0.9rem; justify-items: center; text-align: center }
.verdict > :global(svg) { width: 3.5rem; height: 3.5rem; color: var(--gold) }
h2 { margin: 0; font-size: 1.9rem; line-height: 1.2; overflow-wrap: anywhere }
.contest { white-space: nowrap }

.standings { display: grid; gap: 0.4rem; margin: 0; padding: 0; list-style: none }
li { display: flex; gap: 0.75rem; align-items: center; padding: 0.5rem 1rem; border-radius: 0.6rem; background: #ffffff12 }
li.winner { background: var(--gold); color: var(--rind) }
.place { flex: none; width: 1.8rem }
li :global(.seat-name) { font-weight: 600 }
small { color: inherit }
b { font-size: 1.4rem }

/* On a zoomed phone, a name has a line of its own. */
@media (width < 19rem) {
  li { flex-wrap: wrap; gap: 0 0.4rem; padding-inline: 0.5rem }
  li > :global(.details) { order: 1; flex-basis: 100% }
  b { margin-inline-start: auto }
}
