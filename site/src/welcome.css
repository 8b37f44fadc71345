.hero { display: grid; grid-template-columns: minmax(0, 1fr) 24rem; gap: 1.5rem 3.5rem; align-items: center }
.door { grid-area: 1 / 2 / span 2 }
h1 { display: flex; gap: 0.75rem; align-items: center; font-size: clamp(1.9rem, 5vw, 3.25rem) }
main > h2 { margin-block: 2.5rem 1rem; font-size: 1.75rem }
hgroup p { font-size: 1.15rem }

@media (width < 56rem) {
  .hero { grid-template-columns: minmax(0, 1fr) }
  .door { grid-area: auto }
}
