@import "stet/look";

/* The build works out the page's colors from this one, which is red cabbage. */
@palette { color: #7b35b0 }

:root {
  --radius: 0.8rem;
  --font-heading: "Iowan Old Style", "Palatino Linotype", Georgia, serif;
  --font-size: 15px;
  --wash: color-mix(in oklab, var(--primary) 12%, var(--card));
  --glass: light-dark(#8d7c9f, #a695b8);
  --clear: light-dark(#d9e4f0, #46506a);
}

/* --tint fills a shape, and --tint-text can be read on the page or on a wash of the tint. */
.tint-pink { --tint: #f0559a; --tint-text: light-dark(#b3125d, #ff9cc6) }
.tint-purple { --tint: light-dark(#7b35b0, #a666dd); --tint-text: light-dark(#6a2a9c, #d3adf7) }
.tint-green { --tint: #2fae6d; --tint-text: light-dark(#13693c, #7fe0ac) }
.tint-clear { --tint: var(--clear); --tint-text: var(--muted-foreground) }
.tinted { color: var(--tint-text) }

.card.stack { gap: 0.75rem }
.card.stack > * + h2 { margin-top: 1rem }

.swatch {
  padding: 0.1rem 0.55rem;
  border-radius: 1rem;
  background: color-mix(in oklab, var(--tint) 18%, var(--card));
  color: var(--tint-text);
  font-size: 0.85rem;
  font-weight: 600;
}

/* Any of these may hold a name, which can be one word that's wider than a phone. */
main :is(h1, h2, p, strong) { overflow-wrap: anywhere }

main.flow > section { border-top: 1px solid var(--border) }
h2 { font-family: var(--font-heading); font-size: 1.2rem }
body { background: color-mix(in oklab, var(--background), var(--primary) 4%) }

/* A game's screens have a main column, and one beside it. */
.kitchen { display: grid; grid-template-columns: minmax(0, 1fr); gap: 1rem; align-items: start }

/* A phone has one column, with a player's own card second and the table talk last. */
@media (width < 58rem) {
  .kitchen > .aside { display: contents }
  .kitchen > :first-child, .kitchen > .aside > :not(:last-child) { order: -1 }
}

@media (min-width: 58rem) {
  .kitchen { grid-template: auto 1fr / minmax(0, 1fr) 21rem }
  .kitchen > .aside { grid-area: 1 / 2 / 3 }
}

/* The talk's tabs are pills that wrap, so none is out of sight and each count is plainly on one. */
.choices { flex-wrap: wrap; gap: 0.6rem 0.5rem; padding: 0.25rem 0; border: 0; box-shadow: none; overflow: visible }
.choices > [role=tab] { position: relative; max-width: 100%; min-height: 2rem; margin: 0; padding: 0.2rem 0.75rem; border: 1px solid var(--border); border-radius: 1rem; box-shadow: none; white-space: normal; overflow-wrap: anywhere }
.choices > [aria-selected=true] { border-color: var(--primary); background: var(--wash); color: var(--primary-text) }

.sign-in { width: 100%; max-width: 24rem; margin-inline: auto }
.sign-in .segmented > button { flex: 1 }
.signed-out { visibility: hidden }
.sign-in-again { width: 26rem; border: 0; background: none; box-shadow: none }
.sign-in-again[open] { display: grid; gap: 1rem }
.sign-in-again > .row { order: -1 }
.sign-in-again::backdrop { background: var(--background) }
