path, circle, rect { fill: none; stroke: var(--ink); stroke-linecap: round; stroke-linejoin: round }

.spokes { stroke: #8f8d96; stroke-width: 1.2 }
.rim { stroke: #d9b98a; stroke-width: 5 }
.tire { stroke: var(--mark, var(--ink)); stroke-width: 9 }
.reflector { fill: var(--brass); stroke: none }
.hub { fill: #c9c8cf; stroke-width: 2.5 }
.rivet { fill: white; stroke-width: 2.5 }

.tube-edge { stroke-width: 14 }
.tube-paint { stroke: var(--mark, var(--paint)); stroke-width: 9 }
.steel { stroke-width: 6.5 }
.screws { stroke-width: 3.5 }
.leather { fill: var(--mark, #8a5a3c); stroke-width: 2.5 }
.brass { fill: var(--mark, var(--brass)); stroke-width: 2.5 }

.cog { stroke: #a9a8b0; stroke-width: 5 }
.chain-line { stroke: var(--mark, var(--ink)); stroke-width: 2 }
.chain-links { stroke: var(--mark, var(--ink)); stroke-width: 5; stroke-dasharray: 2 7 }

.marked { --mark: var(--blame) }
[data-touch="added"] { --mark: var(--added) }
[data-touch="moved"] { --mark: var(--moved) }
[data-touch="erased"] { --mark: var(--blame) }
[data-touch="erased"] .tube-edge { stroke: none }
[data-touch="erased"] .tube-paint { stroke-dasharray: 8 16 }
.part-icon { width: min(2.9rem, 10vw); height: 2rem; overflow: visible }
