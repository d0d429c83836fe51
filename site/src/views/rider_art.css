.rider, .far { fill: var(--ink); stroke-linecap: round; stroke-linejoin: round }
.seat-0 { --jersey: #f7c548 }
.seat-1 { --jersey: #ee8a9c }

.torso { --width: 52px; --cloth: var(--jersey) }
.arm { --width: 18px; --cloth: var(--jersey) }
.leg { --width: 25px; --cloth: #4c6499 }
.far .leg { --cloth: #384a73 }

.outline { fill: none; stroke: var(--ink); stroke-width: calc(var(--width) + 7px) }
.cloth { fill: none; stroke: var(--cloth); stroke-width: var(--width) }
.stripes { stroke: var(--paper); stroke-width: 52; stroke-dasharray: 10 14; stroke-linecap: butt }

.skin, .shoe, .helmet, .wide-eye, .smile { stroke: var(--ink); stroke-width: 3.5 }
.skin { fill: #f0bd94 }
.seat-1 .skin { fill: #b57c52 }
.shoe, .wide-eye { fill: white }
.helmet { fill: #5b8fd9 }
.smile { fill: none }

.speech path { fill: white; stroke: var(--ink); stroke-width: 5; stroke-linejoin: round; paint-order: stroke }
.speech text { fill: var(--ink); font: italic 600 23px var(--font-heading); text-anchor: middle }
