.wheel, .crate { width: var(--piece); height: var(--piece); flex: none }

.wheel {
  position: relative;
  display: grid;
  place-items: center;
  border: calc(var(--piece) * 0.085) solid var(--seat);
  border-radius: 50%;
  background:
    radial-gradient(circle at 24% 30%, #8a500033 7%, transparent 8%),
    radial-gradient(circle at 74% 22%, #8a500033 5%, transparent 6%),
    radial-gradient(circle at 82% 60%, #8a500033 7%, transparent 8%),
    radial-gradient(circle at 34% 82%, #8a500033 6%, transparent 7%),
    color-mix(in oklab, #e89b1c var(--ripeness), #fff3c4);
  box-shadow: inset 0 0 0 2px #0002, 0 0 0 1px #fff3, 0 3px 6px #0006;
  color: var(--rind);
}

.wheel b { margin-bottom: 0.5em; font: 700 calc(var(--piece) * 0.42) / 1 var(--font-sans) }

/* It starts below the age, and is never too wide for its slot, whatever the size of text. */
.owner {
  position: absolute;
  inset: 72% auto auto 50%;
  translate: -50%;
  display: flex;
  border-radius: 0.8em;
  outline: 0.125em solid #fffc;
  font-size: clamp(var(--piece) * 0.21, 0.75rem, var(--piece) * 0.25);
}

.crate {
  display: block;
  scale: 0.88;
  transform-origin: bottom;
  border: calc(var(--piece) * 0.09) solid #b88a55;
  border-radius: 4px;
  background:
    linear-gradient(45deg, transparent 44%, #b88a55 45% 55%, transparent 56%),
    repeating-linear-gradient(#8c6236 0 22%, #5d3f20 22% 25%);
  box-shadow: 0 3px 6px #0006;
}
