.shelf { display: grid; gap: 0.8rem; min-width: 0; margin: 0; padding: 0; border: 0 }
.shelf:disabled { opacity: 0.55 }

.rack { display: grid; grid-template-columns: auto 1fr; gap: 0.3rem 0.5rem; align-items: baseline }
.rack h3 { margin: 0; font: 700 1.05rem var(--font-heading) }
.note { margin: 0; color: var(--muted-foreground); font-size: 0.78rem; text-align: end }
.choices { grid-column: 1 / -1; display: grid; grid-template-columns: repeat(4, 1fr); gap: 0.35rem }

.choice {
  position: relative;
  display: flex;
  flex-direction: column;
  align-items: center;
  gap: 0.15rem;
  width: auto;
  min-width: 0;
  padding: 0.4rem 0 0.25rem;
  border: 1px solid transparent;
  border-radius: var(--radius);
  background: rgb(255 255 255 / 0.05);
  font-size: 0.75rem;
  white-space: nowrap;
}
.choice:hover { background: rgb(255 255 255 / 0.11) }
.choice:has(:checked) { border-color: var(--brass); background: rgb(217 169 78 / 0.18) }
.choice:has(:focus-visible) { outline: 2px solid var(--foreground); outline-offset: 1px }
.choice input { position: absolute; inset: 0; width: 100%; height: 100%; margin: 0; opacity: 0 }
.choice input:enabled { cursor: pointer }
.choice :global(canvas) { width: 60px; height: 40px }

.levers { grid-column: span 3; display: grid; grid-template-rows: repeat(3, 1.5rem) }
.lever { display: grid; grid-template-columns: 1fr 2.2rem; gap: 0.5rem; align-items: center }
.lever-buttons { display: grid; gap: 0.35rem }

@media (forced-colors: active) {
  .choice:has(:checked) { forced-color-adjust: none; border-color: Highlight; background: Highlight; color: HighlightText }
  .choice:has(:focus-visible) { outline-color: CanvasText }

  /* The icons are painted for a dark shelf. */
  .choice :global(canvas) { forced-color-adjust: none; border-radius: 4px; background: var(--panel) }
}
