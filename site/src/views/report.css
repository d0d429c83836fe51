h2 { margin: 0 0 0.7rem }

.check, .remark { padding-block: 0.6rem; border-top: 1px solid var(--rule); --tone: #6b6660 }
.passed { --tone: #0f766e }
.failed { --tone: #b42b15 }
.remark { --tone: #9a5b00 }

h3 { display: flex; align-items: center; gap: 0.45rem; margin: 0; color: var(--tone); font: 600 1rem var(--font-sans) }
h3 span { color: var(--ink) }
h3 small { margin-inline-start: auto; color: inherit; font-size: 0.75rem; white-space: nowrap }

.finding {
  display: block;
  width: 100%;
  margin-top: 0.4rem;
  padding: 0.45rem 0.6rem;
  border: 1.5px solid transparent;
  border-radius: 8px;
  background: #fbf0e6;
  font-size: 0.875rem;
  line-height: 1.35;
  text-align: start;
  cursor: pointer;
}

.finding:hover, .finding[aria-pressed="true"] { border-color: var(--blame) }
.culprits { display: flex; flex-wrap: wrap; gap: 0.25rem; margin-top: 0.35rem }
.culprit { padding: 0.1rem 0.5rem; border-radius: 1rem; background: #b42b15; color: white; font-size: 0.78rem; font-weight: 600 }
