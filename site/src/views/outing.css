.places { display: grid; grid-template-columns: repeat(6, 1fr); gap: 0; width: 100% }
.places :global([role=tab]) { display: grid; justify-content: center; gap: 0; height: auto; padding: 0.3rem 0.2rem }
.place-name { font: 700 1rem var(--font-heading) }

.brief { display: flex; align-items: center; justify-content: space-between; gap: 0.5rem 1.5rem; min-height: 4.2rem; padding: 0.4rem 0 }
.brief p { margin: 0; font: italic 1.15rem / 1.3 var(--font-heading) }
.day { position: relative; display: flex; flex: none; align-items: center; gap: 0.4rem }
.day input { width: 4.2rem; text-align: center }

/* It floats, so that it can't move a button from under the click that brought it. */
.refusal {
  position: absolute;
  top: calc(100% + 0.25rem);
  right: 0;
  z-index: 1;
  padding: 0.2rem 0.6rem;
  border-radius: var(--radius);
  background: #b3261e;
  color: white;
  font-size: 0.85rem;
  white-space: nowrap;
  pointer-events: none;
}

@media (max-width: 640px) {
  .places { grid-template-columns: repeat(3, 1fr) }
  .brief { flex-wrap: wrap; padding: 0.7rem 0 }
  .brief p { font-size: 1rem }
  .refusal { right: auto; left: 0 }
}
