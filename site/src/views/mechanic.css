.closed { --tone: #b85c00 }
.erased { --tone: #b42b15 }
.added { --tone: var(--added) }
.moved { --tone: var(--moved) }

/* These strokes are in screen pixels, so that they're as bold on a phone. */
.ring, .leader { stroke: var(--tone); vector-effect: non-scaling-stroke }
.ring { fill: rgb(242 177 52 / 0.3); stroke-width: 4px }
.leader { stroke-width: 2px }

.disc circle { fill: var(--tone); stroke: white; stroke-width: 2 }
.disc text { fill: white; font-size: 20px; font-weight: 700; text-anchor: middle }
@media (width < 36rem), (orientation: landscape) and (width < 64rem) and (height < 30rem) { .disc > * { scale: 1.6 } }

.steps { display: grid; gap: 0.5rem; margin: 0.8rem 0 0; padding: 0; list-style: none; counter-reset: step }
.steps li { display: flex; align-items: baseline; gap: 0.6rem; margin: 0; counter-increment: step }

.steps li::before {
  content: counter(step);
  flex: 0 0 1.6rem;
  border-radius: 50%;
  background: var(--tone);
  color: white;
  font-weight: 700;
  line-height: 1.6rem;
  text-align: center;
}
