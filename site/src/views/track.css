.bar { justify-content: center }
.hush { margin: 0; font: italic 1.25rem var(--font-heading) }
.words :global(p) { margin: 0.6rem 0 0 }
#report { outline: none }
