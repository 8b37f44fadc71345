.token {
  display: inline-grid;
  flex: none;
  place-items: center;
  width: 2em;
  height: 2em;
  border-radius: 50%;
  background: var(--seat);
  box-shadow: inset 0 -2px 0 #0003;
  color: white;
  font-weight: 700;
  line-height: 1;
}

.token :global(svg) { width: 1.2em; height: 1.2em }
