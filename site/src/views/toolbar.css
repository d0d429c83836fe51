.tools { display: flex; flex: 1 1 21rem; gap: min(0.35rem, 0.5vw); min-width: 0 }
.history { display: flex; margin-inline-start: auto }

.tool {
  position: relative;
  display: grid;
  flex: 1 1 auto;
  place-items: center;
  gap: 0;
  min-width: 0;
  max-width: 5.6rem;
  height: 3.7rem;
  padding: 0.2rem 0;
  border: 2px solid transparent;
  background: none;
  box-shadow: none;
  font-size: clamp(0.6rem, 2.4vw, 0.8rem);
  white-space: nowrap;
}

.tool:hover { background: #f4ecda }
.tool[aria-pressed="true"] { border-color: var(--ink); background: #ffe9b3; color: var(--ink) }
.eraser { display: grid; place-items: center; height: 2rem; font-size: 1.4rem }

.used {
  position: absolute;
  top: -0.3rem;
  right: -0.15rem;
  min-width: 1.15rem;
  border-radius: 1rem;
  background: var(--ink);
  color: white;
  font-size: 0.7rem;
  line-height: 1.15rem;
}

.refusal { color: #b42b15; font-weight: 600 }

@media (orientation: landscape) and (width < 64rem) and (height < 30rem) {
  .tools { display: grid; grid-template-columns: 1fr 1fr; gap: 0.15rem }
  .tool { height: 3.3rem; padding: 0; font-size: 0.68rem }
  .history { flex: 1; justify-content: space-between; min-width: 0 }
  .history button { min-width: 0; padding-inline: 0.2rem; font-size: 0.8rem }
}
