.break { --gap: 0.75rem; padding: 0.9rem 1rem }
.break.my-turn { background: color-mix(in oklab, var(--gold) 18%, var(--card)) }
h2 { margin: 0; font-size: 1.1rem }
p { margin: 0 }
ol { display: flex; flex-wrap: wrap; gap: 0.4rem 1rem; margin: 0.25rem 0 0; padding: 0; list-style: none }
li { display: flex; gap: 0.4rem; align-items: center }
