.map { display: block; width: 100%; max-height: var(--map-height); margin: auto; overflow: visible; user-select: none }
text { fill: var(--ink); text-anchor: middle; dominant-baseline: central; font-weight: 700 }

.name { font: italic 600 15px var(--font-heading); fill: #39502a }
.total { font-size: 31px }

.banner path { fill: #2e6b3c; stroke: var(--paper); stroke-width: 1.5; stroke-linejoin: round }
.banner.finish path { fill: #7c3a72 }
.banner.both_ends path { fill: #3b4a94 }
.banner text { fill: #fff; font-size: 14px; letter-spacing: .04em }

.face { fill: var(--paper); stroke: #6b4a30; stroke-width: 2.5 }

.gate, .island { cursor: pointer; outline: none; -webkit-tap-highlight-color: transparent }
.ring { fill: transparent; stroke: transparent; stroke-width: 4; transition: stroke .15s }
@media (hover: hover) { g:hover > .ring { stroke: #fff7 } }
g[aria-pressed="true"] > .ring, g.held > .ring { stroke: #fff; filter: drop-shadow(0 0 3px #0a303c) }
g.hinted > .ring { stroke: #ff9d2e; stroke-width: 6; filter: drop-shadow(0 0 5px #ffd23e); animation: beckon .8s 6 alternate }

/* These come last, so that no other mark hides the player's place. */
g:focus-visible > .ring { stroke: #fff; stroke-dasharray: 6 5 }
g[aria-pressed="true"] > .ring { stroke: #fff; stroke-dasharray: none }

@keyframes beckon { to { stroke-width: 11 } }

.toll, .typed, .unpaid { font-size: 26px }
.unpaid { fill: #9b8a70 }
.scrap { fill: #fff; stroke: #3d5a80; stroke-width: 2.5 }
.notes { font-size: 16px; font-style: italic; fill: #3d5a80 }
.coin { animation: drop .25s ease-out }
.coin .face { fill: var(--gold); stroke: var(--gold-edge) }
.rim { fill: none; stroke: #fff; stroke-opacity: .55; stroke-width: 2 }

@keyframes drop { from { scale: 1.5; opacity: .3 } }

.rest { font-size: 15px; font-weight: 600; fill: #39502a }
.mark { fill: none; stroke: #2e6b3c; stroke-width: 3.5; stroke-linecap: round; stroke-linejoin: round }
.wrong .mark { stroke: var(--wrong) }
.wrong .total { fill: var(--wrong) }
.wrong .coin .face, .wrong.unlit .face { fill: var(--wrong); stroke: #5e100b }
.wrong .rim { stroke-dasharray: 4 4 }
.wrong .toll { fill: #fff }
.wrong .unpaid { fill: #eeb0aa }
.arrow { fill: var(--ink); stroke: var(--paper); stroke-width: 2; stroke-linejoin: round }

#walker { pointer-events: none }
.footing { transition: translate .25s, scale .25s }
.aside { scale: .7; filter: drop-shadow(0 0 2px #fff) drop-shadow(0 0 2px #fff) drop-shadow(0 0 5px #fff) }

/* Beside an island's total, his tune would look like another digit. */
.aside :global(.tune) { translate: -16px -19px }

/* An island's writing fades while the peddler walks over it, so that he stands out. */
.island { transition: opacity .4s }
.playing .underfoot { opacity: .2 }
