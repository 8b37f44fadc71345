.rules {
  display: grid;
  grid-template-columns: repeat(auto-fit, minmax(min(19rem, 100%), 1fr));
  gap: 1rem;
  margin: 0;
  padding: 0;
  list-style: none;
  counter-reset: rule;
}

h3 { display: flex; gap: 0.6rem; align-items: center; margin: 0 0 0.5rem; font-size: 1.2rem }

h3::before {
  counter-increment: rule;
  content: counter(rule);
  width: 1.8rem;
  border-radius: 50%;
  background: var(--gold);
  color: var(--rind);
  font: 700 0.95rem / 1.8rem var(--font-sans);
  text-align: center;
}

p { margin: 0 }
.example { max-width: 44rem; margin-top: 2.5rem }
