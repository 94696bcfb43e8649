.close-up {
  overflow: hidden;
  margin: 0;
  border-radius: 10px;
  background: color-mix(in oklab, #2c3454 calc(var(--gloom) * 100%), #bfe6f0);
  transition: background 1.5s;
}
.close-up svg { display: block; width: 100% }
figcaption { width: fit-content; margin: .6rem .6rem 0; padding: .3rem .7rem; border-radius: 12px 12px 12px 2px; background: #fff; color: var(--ink); font: italic 1.1rem var(--font-heading) }

.deck { stroke: #b98548; stroke-width: 14 }
.gaps { stroke: #6b4a30; stroke-width: 14; stroke-dasharray: 1.5 20 }
.pile { animation: land .3s ease-in }
.edges { stroke: var(--gold-edge) }
.gold { stroke: var(--gold) }

.controls { display: flex; align-items: center; gap: .7rem }
.controls input { flex: 1 }

.figures { display: grid; grid-template-columns: repeat(3, 1fr); gap: 0; margin: 0; text-align: center }
dt { color: var(--faded-ink); font-size: .78rem; font-weight: 400 }
dd { margin: 0; font-size: 1.5rem; font-weight: 700; font-variant-numeric: tabular-nums }

@keyframes land { from { translate: 0 -30px; opacity: 0 } }
