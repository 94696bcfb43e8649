.peddler { stroke: var(--ink); stroke-width: 1.4; stroke-linejoin: round; stroke-linecap: round }
.shadow { fill: #0003; stroke: none }
.line { fill: none }
.skin, .barefoot .hose, .barefoot .foot { fill: #f6c9a0 }
.nose { fill: #ee9d84 }
.eye, .tune { fill: var(--ink) }
.hose { fill: #e9dcb8 }
.foot { fill: #5d3b22 }
.coat { fill: #3f63b5 }
.hat { fill: #3d8050 }
.pack { fill: #b47b42 }
.blanket { fill: #d9523f }
.pan { fill: #5b6068 }
.tear { fill: #58b4f0; stroke: none }
.cloud { fill: #8993a3; animation: gather .8s }
.drops { stroke: #9fd6ff; stroke-width: 1.8; stroke-dasharray: 3 5 }

.torso { transform-origin: 0 -18px; transition: rotate .6s }
.leg { transform-origin: 0 -19px; rotate: -12deg }
.leg.far { rotate: 12deg }
.walking .leg { animation: stride var(--stride, .26s) ease-in-out infinite alternate }
.walking .leg.far { animation-direction: alternate-reverse }
.walking .torso { animation: bob var(--stride, .26s) ease-in-out infinite }
.walking .drops { animation: drip .3s linear infinite }
.barefoot { --stride: .42s }

@keyframes stride { from { rotate: -26deg } to { rotate: 26deg } }
@keyframes bob { 50% { translate: 0 -2px } }
@keyframes drip { from { transform: translateY(-8px) } }
@keyframes gather { from { opacity: 0 } }
