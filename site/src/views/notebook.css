.notebook {
  --background: var(--panel);
  --card: var(--panel);
  --row-background: var(--panel);
  padding: 0.9rem;
  border-radius: 12px;
  outline: none;
  background: var(--panel);
  scroll-margin-top: 0.75rem;
}
.notebook header { display: flex; flex-wrap: wrap; align-items: baseline; justify-content: space-between; gap: 0 1rem; margin-bottom: 0.4rem }
.notebook h2 { margin: 0; font: 700 1.25rem var(--font-heading) }
.notebook p { margin: 0 }
.notebook header small { flex-basis: 100% }
.clearing { display: flex; flex: auto; flex-wrap: wrap; align-items: baseline; gap: 0 0.75rem; margin-block: 0.3rem; scroll-margin-top: 3.5rem }
.buttons { display: flex; gap: 0.4rem; margin-block: 0.4rem }
.parts { font-weight: 400 }
.notebook :global(tbody tr:hover) { --row-background: #233a37 }

/* On a card, the buttons come last, as they do in a row. */
.notebook :global(td:has(button)) { order: 9 }
