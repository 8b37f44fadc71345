/* The cave is dark in either theme. Sizes follow its width, so that six pieces fit on a phone. */
.racks {
  container-type: inline-size;
  display: grid;
  gap: 0.7rem;
  padding: 0.9rem min(2vw, 1.5rem) 1.25rem;
  border-radius: 1.75rem 1.75rem var(--radius) var(--radius);
  background: var(--cave);
  box-shadow: inset 0 0 0 1px #fff1, inset 0 0 3rem #0008;
  color: var(--cave-text);
}

.rack {
  --piece: min(3.7rem, 80cqi / (var(--room) + 2));

  /* This is 1rem until the cave is too narrow for that. What's around a piece then shrinks with it. */
  --unit: min(1rem, 4.7cqi);
  --plank: min(1.25rem, 8cqi);
  --worth: calc(var(--unit) * 1.25);
  display: grid;
  grid-template-columns: calc(var(--piece) * 1.25) minmax(0, 1fr) calc(var(--piece) * 1.3);
  column-gap: 1.5cqi;
  padding-bottom: var(--worth);
}

.rack-cool { --climate: #8fd0f5 }
.rack-mild { --climate: #b5dd8f }
.rack-warm { --climate: #ffab70 }

.heading { grid-column: 1 / -1; display: flex; flex-wrap: wrap; gap: 0 0.6rem; align-items: center }
h2 { display: flex; gap: 0.35rem; align-items: center; margin: 0; color: var(--climate); font-size: min(1.1rem, 4.2cqi) }
.speed { color: var(--climate); font-size: min(0.85rem, 3.3cqi) }
.forecast { margin: 0 0 0 auto; color: #dccbb2; font-size: min(0.85rem, 3.3cqi); overflow-wrap: anywhere }

.near-end { display: grid; align-items: end; padding-bottom: var(--plank) }
.way-in { width: calc(var(--unit) * 1.75); height: var(--piece); margin-inline: auto; color: var(--climate) }

.shelf {
  position: relative;
  align-self: end;
  height: calc(var(--piece) + var(--plank) + var(--unit) * 1.2);
  margin: 0;
  padding: 0;
  list-style: none;

  /* Each empty slot shows as a faint disc. */
  background: radial-gradient(circle calc(var(--piece) * 0.42), #ffffff0f 96%, transparent)
    0 calc(var(--unit) * 1.2) / calc(100% / var(--room)) var(--piece) repeat-x;
}

.shelf::before {
  content: "";
  position: absolute;
  inset: auto 0 0;
  height: var(--plank);
  border-top: 2px solid var(--climate);
  border-radius: 2px 2px 5px 5px;
  background: linear-gradient(#80552c, #5c3a1b);
  box-shadow: 0 5px 8px #0007;
}

.piece {
  position: absolute;
  bottom: 0;
  display: grid;
  justify-items: center;
  grid-template-columns: 100%;
  width: calc(100% / var(--room));
  translate: calc(var(--slot) * 100%);
}

/* It sits low on the plank, since a badge hangs over the top. */
.label { height: var(--plank); padding-top: 0.15em; color: #fff4e0; font-size: min(0.75rem, 3cqi); line-height: var(--plank) }

.tag {
  z-index: 1;
  margin-bottom: calc(var(--piece) * -0.06);
  padding: 0 calc(var(--unit) * 0.35);
  border-radius: calc(var(--unit) * 0.3);
  background: #fff8ea;
  color: var(--rind);
  font-size: min(0.75rem, 3cqi);
  font-weight: 600;
  line-height: 1.5;
  white-space: nowrap;
}

.tag.perfect { background: #9be8a8; box-shadow: 0 0 0.7rem #9be8a8 }
.tag.past { background: #ffb4a6 }

/* It goes under the plank, clear of everything that's on the rack. */
.worth {
  position: absolute;
  top: 100%;
  font-size: min(0.75rem, 3.6cqi);
  line-height: var(--worth);
  white-space: nowrap;
}

.worth b { color: var(--gold) }

.market { position: relative; display: grid; align-content: end; justify-items: center }
.sold { position: relative; margin-bottom: calc(var(--unit) * 0.4); scale: 0.8; transform-origin: bottom }

.earned {
  position: absolute;
  inset: auto auto 88% 50%;
  translate: -50%;
  padding: 0 0.5em;
  border-radius: 1rem;
  background: var(--gold);
  color: var(--rind);
  font-size: calc(var(--unit) * 0.875);
  font-weight: 700;
  line-height: 1.35;
}

.basket {
  z-index: 1;
  width: 100%;
  border-radius: 3px 3px 0.8rem 0.8rem;
  background: repeating-linear-gradient(90deg, #d9b26f 0 5px, #cda35c 5px 10px);
  color: var(--rind);
  font-size: min(0.75rem, 3cqi);
  font-weight: 600;
  line-height: calc(var(--unit) * 1.5);
  text-align: center;
}

/* On a phone, a long rack takes the whole width, and its button and market go above its ends. */
@container (width < 32rem) {
  .long .rack {
    --piece: min(3.7rem, 86cqi / var(--room));
    grid-template-columns: calc(var(--unit) * 3.5) minmax(0, 1fr) calc(var(--unit) * 3.75);
    column-gap: calc(var(--unit) * 0.6);
  }

  .long .near-end { grid-area: 1 / 1; padding-bottom: 0 }
  .long .heading { grid-area: 1 / 2; align-content: end }
  .long .market { grid-area: 1 / 3; min-height: calc(var(--piece) + var(--unit) * 1.9) }
  .long .shelf { grid-area: 2 / 1 / auto / -1 }
  .long .forecast { width: 100%; margin: 0; line-height: 1.25 }
  .long :is(.label, .tag) { font-size: min(0.75rem, 3.6cqi) }
}

/* A sold cheese's age and badge would otherwise be too small to read. */
@container (width < 19rem) {
  .sold { scale: 0.9 }
}

@media (prefers-reduced-motion: no-preference) {
  .piece { transition: translate 0.5s ease-out; animation: slide-in 0.5s ease-out }
  .sold { animation: drop 0.7s ease-out }
}

@keyframes slide-in { from { transform: translateX(-100%); opacity: 0 } }
@keyframes drop { from { transform: translate(-150%, -25%) rotate(-120deg) } }
