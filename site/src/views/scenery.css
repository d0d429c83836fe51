.sky { fill: #dff0f2 }
.sun { fill: #ffe7a3 }
.cloud { stroke: white; stroke-width: 30; stroke-linecap: round }
.far-hills { fill: #c8e2cc }
.near-hills { fill: #b0d49b }
.trunks { stroke: #a08a6c; stroke-width: 6 }
.leaves { fill: #93c08f }
.tarmac { fill: #e6dcc6 }
.dashes { stroke: var(--paper); stroke-width: 4; stroke-dasharray: 44 36 }

.prop { fill: none; stroke: var(--ink); stroke-width: 4; stroke-linecap: round; stroke-linejoin: round }
.hay { fill: #f3cd5f }
.straw { stroke: #c8962a; stroke-width: 5 }
.slime { fill: #f6e7c1 }
.shell { fill: #d9905a }
.train { stroke: #8a8794 }
.carriage { fill: #fbf3e2 }
.glass { fill: #cfe6ee }
.dark { fill: #6d6a78 }

/* These are thick, since a phone shows the road at about a quarter of its size. */
.sparks { fill: none; stroke-linecap: round }
.glow { stroke: #e84a00; stroke-width: 17 }
.core { stroke: #ffe94d; stroke-width: 8 }

.color-0 { fill: var(--brass) }
.color-1 { fill: #ee8a9c }
.color-2 { fill: #5b8fd9 }
