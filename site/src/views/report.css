.report {
  --background: var(--paper);
  --card: var(--paper);
  --row-background: var(--paper);
  display: grid;
  grid-template-columns: minmax(0, 1fr);
  gap: 1.6rem;
  padding: clamp(0.8rem, 2.5vw, 1.6rem);
  border-radius: 12px;
  outline: none;
  background: var(--paper);
  color: #2b2418;
  scroll-margin-top: 0.75rem;
}
.report :global(h3) { margin: 0; font: 700 1.25rem var(--font-heading) }
.report :global(.explanation) { margin: 0.25rem 0 0.6rem; color: #655a45 }
.report :global(canvas) { display: block; width: 100% }

.summary { display: flex; flex-wrap: wrap; gap: 0.8rem 2rem }
.byline { display: flex; flex: 100%; flex-wrap: wrap; align-items: baseline; justify-content: space-between; gap: 0 1rem; font-size: 0.9rem }
.run-name { margin: 0; color: #655a45 }
.findings { flex: 1 1 20rem }
.summary h2 { margin: 0 0 0.5rem; font: 700 1.6rem / 1.15 var(--font-heading) }
.advice { margin: 0; padding-left: 0.8rem; border-left: 3px solid var(--brass); font-size: 1rem }

.onward { margin-top: 0.8rem }

.goals { margin: 0; padding: 0; color: #73684f; list-style: none }
.goals li { margin: 0 }
.goals span { font-size: 1.3rem; line-height: 1.15 }
.earned { color: #2b2418; font-weight: 600 }
.earned span { color: #c98a10 }
