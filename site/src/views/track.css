.bar { justify-content: center }
.hush { margin: 0; font: italic 1.25rem var(--font-heading) }
.words :global(p) { margin: 0.6rem 0 0 }
#report { outline: none }
.exits { display: flex; flex-wrap: wrap; gap: 0.5rem }
.exits button { flex: 1 1 auto }

@media (width < 28rem) {
  .segmented { display: grid; grid-template-columns: 1fr 1fr; width: 100% }
}

@media (orientation: landscape) and (width < 64rem) and (height < 30rem) {
  .hush { font-size: 1.05rem; text-align: center }
  .segmented { display: grid; width: 100% }
  .bar button { width: 100%; padding-inline: 0.2rem; font-size: 0.85rem }
}
