.journal { padding: 0.9rem 1rem; font-size: 0.875rem }
h2 { margin: 0 0 0.5rem; font-size: 1.1rem }
p { margin: 0; overflow-wrap: anywhere }
.order { margin-bottom: 0.5rem }
.entries { display: grid; gap: 0.5rem; max-height: 19rem; overflow-y: auto }

.pushed::before {
  content: "";
  display: inline-block;
  width: 0.55rem;
  height: 0.55rem;
  margin-inline-end: 0.45rem;
  border-radius: 50%;
  background: var(--seat);
}

.sale {
  display: flex;
  gap: 0.5rem;
  align-items: center;
  justify-content: space-between;
  margin: 0.2rem 0 0 1rem;
  padding: 0.25rem 0.5rem;
  border-radius: 0.4rem;
  background: color-mix(in oklab, var(--seat) 14%, transparent);
}

.sale small { display: block; line-height: 1.2 }
.sale b { flex: none }
