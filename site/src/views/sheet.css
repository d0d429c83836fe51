.squares { fill: none; stroke: #d5e3e4; stroke-width: 1.2 }
.floor { fill: #f1e9d6 }
.floor-line { stroke: var(--ink); stroke-width: 2 }

#sheet { touch-action: none; cursor: crosshair; outline-offset: -4px }
.draft { opacity: 0.55 }
.anchor { fill: var(--paint); stroke: var(--ink); stroke-width: 2.5 }
.tip { fill: none; stroke: var(--ink); stroke-width: 2 }
.tip.joined { fill: rgb(242 177 52 / 0.35); stroke: #c98400; stroke-width: 3 }

.question { fill: var(--ink); font: italic 40px var(--font-heading); text-anchor: middle }
.nudge { fill: #6b6660; font-size: 21px; text-anchor: middle }
.beckon { fill: none; stroke: var(--brass); stroke-width: 5 }

@media (prefers-reduced-motion: no-preference) {
  .beckon { animation: beckon 0.9s ease-in-out infinite alternate }
}

@keyframes beckon { to { stroke-width: 12; opacity: 0.45 } }

/* A finger stays tied to the element that it first touched, so that has to be the sheet itself. */
#sheet > :global(*) { pointer-events: none }
