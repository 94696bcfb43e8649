.shallows { fill: #fff; opacity: .13 }
.bank { fill: #b99a5f }
.sand { fill: #f0dda6 }
.grass { fill: #bcd98a }

.house { stroke: var(--ink); stroke-width: 1.6; stroke-linejoin: round }
.wall { fill: #fbf0d8 }
.roof-0 .roof { fill: #cf5b43 }
.roof-1 .roof { fill: #627ba8 }
.roof-2 .roof { fill: #c98f45 }
.door, .window { fill: #6b4a30; stroke-width: 1; transition: fill .4s }
.lit .window { fill: #ffd23e }
.smoke { fill: none; stroke: #fff; stroke-width: 3; stroke-linecap: round; opacity: 0; transition: opacity .8s }
.lit .smoke { opacity: .75 }

.behind-him { opacity: .2 }

.trunk { stroke: #6b4a30; stroke-width: 4; stroke-linecap: round }
.leaves { fill: #5a9a55; stroke: #2f5c38; stroke-width: 1.6 }

.stain { fill: none; stroke: #4a5fb0; stroke-width: 7; stroke-linejoin: round; opacity: .3 }
.ink { fill: #1f2757 }
.gleam { fill: none; stroke: #aebcf0; stroke-width: 2.4; stroke-linecap: round; opacity: .8 }

.planks { fill: none }
.shade { stroke: #0a303c; stroke-width: 30; opacity: .22 }
.deck { stroke: #b3a288; stroke-width: 24; transition: stroke .3s }
.paid .deck { stroke: #dfa258 }
.gaps { stroke: #4a2f1a; stroke-width: 24; stroke-dasharray: 1.2 7; opacity: .45 }
.rails { stroke: #6b4a30; stroke-width: 3.5 }
.posts { stroke: #53371f; stroke-width: 8; stroke-linecap: round }
