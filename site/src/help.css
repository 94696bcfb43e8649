.lessons { display: grid; grid-template-columns: repeat(3, 1fr); gap: 1rem }
section { display: grid; align-content: start; gap: .3rem .8rem }
section p { margin: 0; font-size: .88rem }
.wet { grid-template-columns: calc((100% - 2rem) / 3) 1fr; column-gap: 1rem }
.wet svg { grid-row: span 2 }

svg { width: 100%; border-radius: 10px; background: var(--river) }
path { stroke: #dfa258; stroke-width: 16 }
.land { fill: #bcd98a; stroke: #f0dda6; stroke-width: 4 }
.gold { fill: var(--gold); stroke: var(--gold-edge); stroke-width: 2 }
text { fill: var(--ink); font-size: 20px; font-weight: 700; text-anchor: middle; dominant-baseline: central }

@media (max-width: 38rem) {
  .lessons { grid-template-columns: 1fr }
  section, .wet { grid-template-columns: 7rem 1fr; column-gap: .8rem }
  svg { grid-row: span 2 }
}
