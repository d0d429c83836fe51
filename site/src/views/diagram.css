.tag rect { fill: white; stroke: var(--ink); stroke-width: 1.5 }
.tag text { fill: var(--ink); font-size: 15px; font-weight: 600; text-anchor: middle }

@media (width < 36rem), (orientation: landscape) and (width < 64rem) and (height < 30rem) { .tag > * { scale: 1.3 } }
