@import "stet/look";

/* The build works out the page's colors from this one. `stet doc PAGE-PARTS.look` has the other settings, and the classes. */
@palette { color: #b45309; gray: warm }

:root {
  --radius: 0.75rem;
  --gold: #ffd35c;
  --rind: #3d2506;
  --cave: radial-gradient(70% 55% at 50% 0, #ffc46b26, transparent), linear-gradient(#2f2620, #1d1713);
  --cave-text: #f6ead8;
  --font-heading: "Iowan Old Style", "Palatino Linotype", Palatino, Georgia, "Liberation Serif", serif;
}

.brand { font-family: var(--font-heading); font-size: min(1.2rem, 6vw) }
.account { display: flex; gap: 0.5rem; align-items: center; color: inherit; text-decoration: none }
.account .wide-only { max-width: 12rem; overflow: hidden; text-overflow: ellipsis; white-space: nowrap }
.short-form { max-width: 28rem }

.sign-in { width: 100%; max-width: 24rem; margin-inline: auto }
.signed-out { visibility: hidden }
.sign-in-again { width: 26rem; border: 0; background: none; box-shadow: none }
.sign-in-again[open] { display: grid; gap: 1rem }
.sign-in-again > .row { order: -1 }
.sign-in-again::backdrop { background: var(--background) }
fieldset[name=code] { display: contents }

.invitation { width: 100%; max-width: 28rem; margin-inline: auto }
h2, h3 { font-family: var(--font-heading) }
h2 { font-size: 1.3rem }
code { white-space: nowrap }
.list > li:has(.token) { align-items: center }
h1, h3, .seat-name { overflow-wrap: anywhere }

/* Each seat has a color of wax, which is dark enough for white letters. */
.seat-0 { --seat: #c2372e }
.seat-1 { --seat: #2467c4 }
.seat-2 { --seat: #257d45 }
.seat-3 { --seat: #8a46bd }
.seat-4 { --seat: #66707f }

/* A game has its racks on the left, and its scores and turns on the right. */
.game { display: grid; grid-template-columns: minmax(0, 1fr) 19rem; gap: 1.5rem; align-items: start }
.game:has(.match-table) { grid-template-columns: minmax(0, 1fr) 23rem }
.game > .stack { --gap: 0.85rem }

@media (width < 60rem) {
  .game, .game:has(.match-table) { grid-template-columns: minmax(0, 1fr) }
}
