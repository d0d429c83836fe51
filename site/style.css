@import "stet/look";

@palette { color: #0f766e; gray: warm }

:root {
  --font-heading: "Iowan Old Style", "Palatino Linotype", Palatino, Georgia, serif;
  --radius: 10px;
  --ink: #2b2a33;
  --paper: #fffdf7;
  --paint: #22a79c;
  --brass: #f2b134;
  --blame: #e8432a;
}

body { background: #f4ecda; color: var(--ink) }
main { max-width: 80rem; margin: 0 auto; padding: 1rem 1.5rem 2rem }

h1 { font-size: clamp(1.45rem, 3.4vw, 2.2rem); letter-spacing: -0.01em }
h1 em { color: var(--primary-text); font-weight: 400 }

.easel { max-width: 54rem; overflow: hidden; border: 2px solid var(--ink); border-radius: 14px; background: var(--paper) }
.easel > svg { display: block; width: 100%; user-select: none }

.bar {
  display: flex;
  flex-wrap: wrap;
  align-items: center;
  gap: 0.25rem 0.75rem;
  min-height: 4.9rem;
  padding: 0.5rem 0.6rem;
  border-bottom: 2px solid var(--ink);
}

.caption { min-height: 2.6rem; margin: 0; padding: 0.6rem 1rem; text-align: center }
