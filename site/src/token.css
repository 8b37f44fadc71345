.token {
  display: inline-flex;
  flex: none;
  gap: 0.15em;
  align-items: center;
  justify-content: center;
  width: 2.7em;
  height: 1.6em;
  border-radius: 0.8em;
  background: var(--seat);
  box-shadow: inset 0 -2px 0 #0003;
  color: white;
  font-weight: 700;
  line-height: 1;
}

.token :global(svg) { flex: none; width: 1.1em; height: 1.1em }
.symbol { display: flex }
.symbol :global(svg) { width: 0.95em; height: 0.95em; fill: currentColor }
