.squares { fill: none; stroke: #d5e3e4; stroke-width: 1.2 }
.floor { fill: #f1e9d6 }
.floor-line { stroke: var(--ink); stroke-width: 2 }
