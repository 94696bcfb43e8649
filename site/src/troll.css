.troll { display: block; width: 100%; stroke: var(--ink); stroke-width: 2; stroke-linejoin: round }
.arch { fill: #17434d; stroke: #a9a294; stroke-width: 13 }
.mortar { fill: none; stroke: #6f6a5f; stroke-width: 13; stroke-dasharray: 1.5 18 }
.skin { fill: #8fae6b }
.nose { fill: #a6bf79 }
.wart { fill: #6c8a4c; stroke: none }
.cloth { fill: #9c3d33 }
.peak, .pupil { fill: var(--ink) }
.brass { fill: var(--gold); stroke-width: 1.5 }
.ivory { fill: #fffbea; stroke-width: 1.5 }
.brows, .mouth { fill: none; stroke-width: 2.5; stroke-linecap: round }
.brows { stroke: #3c4a2a; stroke-width: 5 }
.gleeful .mouth { fill: #5c2420 }

.head { transform-origin: 60px 105px; transition: rotate .3s }
.sly .head { rotate: -6deg }
.gleeful .head { animation: chuckle .3s 8 alternate }
.eyes { transform-origin: 60px 59px; animation: blink 6s infinite }

@keyframes chuckle { to { translate: 0 -3px } }
@keyframes blink { 0%, 96%, 100% { scale: 1 } 98% { scale: 1 .1 } }
