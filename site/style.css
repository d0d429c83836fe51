@import "stet/look";

@palette { color: #0f766e; gray: warm }

:root {
  --font-heading: "Iowan Old Style", "Palatino Linotype", Palatino, Georgia, serif;
  --font-size: 0.95rem;
  --radius: 10px;
  --ink: #2b2a33;
  --paper: #fffdf7;
  --rule: #e4dac2;
  --paint: #22a79c;
  --brass: #f2b134;
  --blame: #e8432a;
  --added: #2458e6;
  --moved: #b52fc4;
}

main { min-height: 100dvh; padding: 1rem clamp(0.5rem, 2vw, 1.5rem) 2rem; background: #f4ecda; color: var(--ink) }

/* The page narrows in a short window, so that the whole sheet stays in view. */
main > * { max-width: clamp(56rem, (100dvh - 14rem) * 1.6 + 23rem, 96rem); margin-inline: auto }

main > header {
  display: flex;
  flex-wrap: wrap;
  align-items: center;
  justify-content: space-between;
  gap: 0.25rem 2rem;
  margin-bottom: 0.9rem;
}

.bench { display: grid; grid-template-columns: minmax(0, 1fr) 21.75rem; align-items: start; gap: 1.25rem; padding: 0 }
@media (width < 56rem) { .bench { grid-template-columns: minmax(0, 1fr); gap: 0.75rem } }

.clipboard { display: flex; flex-direction: column; gap: 0.8rem; padding: 1.25rem; border-radius: 14px; background: var(--paper) }
.clipboard > * { margin: 0 }
.clipboard h2 { font: 700 1.6rem / 1.15 var(--font-heading) }
.go { min-height: 3rem; font-size: 1.05rem; font-weight: 600 }

h1 { margin: 0; font-size: clamp(1.45rem, 3.4vw, 2.2rem); letter-spacing: -0.01em }
h1 em { color: var(--primary-text); font-weight: 400 }

.easel { overflow: hidden; border: 2px solid var(--ink); border-radius: 14px; background: var(--paper) }
.easel > svg { display: block; width: 100%; user-select: none }

.bar {
  display: flex;
  flex-wrap: wrap;
  align-items: center;
  gap: 0.25rem 0.75rem;
  min-height: 4.9rem;
  padding: 0.5rem 0.6rem;
  border-bottom: 2px solid var(--ink);
}

.caption { min-height: 2.6rem; margin: 0; padding: 0.6rem 1rem; text-align: center }

/* On a phone that's on its side, the bar stands beside the picture, and the margins are for a thumb
   to scroll by. The views' own styles have this query too. */
@media (orientation: landscape) and (width < 64rem) and (height < 30rem) {
  main { padding-top: 0.25rem }
  main > header { margin-bottom: 0.25rem }
  h1 { font-size: 1.2rem }
  .bench { grid-template-columns: minmax(0, 1fr) }

  .easel {
    --bar-width: 8.75rem;
    display: grid;
    grid-template: auto 1fr / var(--bar-width) minmax(0, 1fr);
    justify-self: center;
    width: min(100% - 5rem, var(--bar-width) + max(22.75rem, (100svh - 6.75rem) * 1.6));
  }

  .bar { grid-row: span 2; align-content: center; min-height: 0; padding: 0.3rem; border-bottom: 0; border-inline-end: 2px solid var(--ink) }
  .caption { align-content: center; min-height: 2.4rem; padding: 0 0.5rem; font-size: 0.8rem; line-height: 1.25 }
}
