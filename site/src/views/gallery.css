.gallery { grid-column: 1 / -1 }
h2 { margin: 0 0 0.6rem; font: italic 1.35rem var(--font-heading) }
.rack { display: grid; grid-template-columns: repeat(6, 1fr); gap: 0.6rem }
@media (width < 56rem) { .rack { grid-template-columns: repeat(3, 1fr) } }

button { display: block; padding: 0.4rem; border: 2px solid transparent; border-radius: 14px; background: var(--paper); font-size: 0.85rem; text-align: center; cursor: pointer }
button:hover { border-color: var(--ink) }
svg { display: block; width: 100%; height: auto; margin-bottom: 0.3rem }
