details { margin: 0; border-bottom: 1px solid var(--rule) }
details:first-child { border-top: 1px solid var(--rule) }
summary small { display: block; color: var(--muted-foreground); font-weight: 400 }
details p { margin: 0 0 0.7rem; font-size: 0.85rem }
