.map { display: block; width: 100%; max-height: var(--map-height); margin: auto; overflow: visible; user-select: none }
text { fill: var(--ink); text-anchor: middle; dominant-baseline: central; font-weight: 700 }

.name { font: italic 600 15px var(--font-heading); fill: #39502a }
.total { font-size: 31px }

.banner path { fill: #2e6b3c; stroke: var(--paper); stroke-width: 1.5; stroke-linejoin: round }
.banner.finish path { fill: #7c3a72 }
.banner.both_ends path { fill: #3b4a94 }
.banner text { fill: #fff; font-size: 14px; letter-spacing: .04em }

.face { fill: var(--paper); stroke: #6b4a30; stroke-width: 2.5 }
