@import "stet/look";

@palette { color: #1f6674; gray: warm }

:root {
  --font-heading: "Iowan Old Style", "Palatino Linotype", Palatino, Georgia, "Liberation Serif", serif;
  --radius: 10px;
  --river: #26707e;
  --ink: #35281c;
  --faded-ink: #6d5a45;
  --paper: #fbf3de;
  --paper-edge: #dfcda3;
  --gold: #f8cd55;
  --gold-edge: #96650f;
  --wrong: #b3261e;
  --room-for-map: 100dvh - 1rem;
  --map-height: max(min(24rem, var(--room-for-map)), 100dvh - 5.5rem);
}

.page {
  display: grid;
  grid-template: auto 1fr / minmax(0, 1fr);
  min-height: 100dvh;
  --water: color-mix(in oklab, #17233f calc(var(--gloom) * 100%), var(--river));
  background: url(./waves.svg) var(--water);
  touch-action: manipulation;
  color: var(--ink);
  transition: background-color 1.5s;
}

.page::after { content: ""; position: fixed; inset: -360px -120px 0 0; background: url(./rain.svg); opacity: 0; transition: opacity 1.5s; pointer-events: none }
.page.raining::after { opacity: 1; animation: rain .5s linear infinite }
@keyframes rain { to { transform: translate(-120px, 360px) } }

.masthead, main { width: 100%; max-width: 84rem; margin-inline: auto; padding-inline: 1.5rem }

main { display: grid; grid-template-columns: minmax(0, 1fr) 24rem; gap: 1.5rem; padding-block: .5rem 1rem }
.river { position: sticky; top: .5rem; display: flex; height: var(--map-height) }

.desk { z-index: 1; display: flex; flex-direction: column; gap: .75rem }

.panel {
  display: grid;
  gap: .65rem;
  padding: .85rem 1rem;
  border-radius: 14px;
  background: var(--paper);
  box-shadow: 0 4px 0 #0a303c55;
}
.panel > header { display: flex; align-items: baseline; justify-content: space-between; gap: .5rem }
.panel :is(h2, h3) { margin: 0; font: 700 1.1rem/1.2 var(--font-heading) }
.panel p { margin: 0 }
.panel small { color: var(--faded-ink) }

dialog.parchment { width: min(40rem, 100vw - 1rem); max-width: none; background: var(--paper); color: var(--ink) }
dialog.parchment[open] { display: grid; gap: .8rem }
dialog.parchment > * { margin: 0 }
dialog.parchment > header { display: flex; align-items: center; justify-content: space-between }
dialog.parchment h2 { margin: 0; font: italic 700 1.5rem var(--font-heading) }
dialog.parchment h3 { margin: 0; font: 700 1.1rem var(--font-heading) }

/* The map, toasts, and a control that takes the focus keep clear of the warning about unsaved work. */
:root:has(#unsaved) { --room-for-map: 100dvh - 8rem; scroll-padding-bottom: 8rem }
.toasts.lifted { --toasts-inset: auto 1rem 8rem auto }

@media (prefers-reduced-motion: reduce) {
  .page *, .page::after { animation: none !important; transition: none !important }
}

/* A wide desk is a short one, with room for a hint and both of a bridge's ledgers. */
@media (min-width: 75rem) {
  .masthead, main { max-width: 96rem }
  main { grid-template-columns: minmax(0, 1fr) 36rem }
}

@media (max-width: 54rem) {
  :root { --map-height: max(min(18rem, var(--room-for-map)), 58dvh) }
  main { grid-template-columns: minmax(0, 1fr); align-content: start; gap: .5rem; max-width: 40rem; padding-inline: .5rem }
  .river { position: static; height: auto }
}

/* A tall phone keeps the map in sight while the troll's hints scroll beneath it. */
@media (max-width: 30rem) and (min-height: 44rem) {
  .river { position: sticky; top: 0; z-index: 2; margin-inline: -.5rem; padding-inline: .25rem; background: url(./waves.svg) var(--water); transition: background-color 1.5s }
  .page::after { z-index: 3 }

  /* A control that takes the focus comes out from under the map, which is at most this tall. */
  :root:has(.desk :focus-visible) { scroll-padding-top: min(100vw, var(--map-height) + .5rem) }
}
