.hand { display: grid; grid-template-columns: repeat(auto-fill, minmax(5rem, 1fr)); gap: 0.5rem }

button {
  display: grid;
  gap: 0;
  justify-items: center;
  padding: 0.35rem 0.25rem 0.45rem;
  border: 1px solid var(--border);
  border-top: 5px solid var(--seat);
  border-radius: 0.6rem;
  background: var(--card);
  line-height: 1.25;
  transition: translate 0.15s, box-shadow 0.15s;
}

button:hover { translate: 0 -2px }
button[aria-pressed=true] { translate: 0 -3px; box-shadow: 0 0 0 3px var(--primary), 0 8px 14px #0003 }
.variety { font-family: var(--font-heading); font-size: 1.05rem; font-weight: 700 }
.best { color: var(--muted-foreground); font-size: 0.8rem }
.best b { color: var(--foreground); font-size: 1.05rem }
