.stage { position: relative; overflow: hidden; border-radius: 12px 12px 0 0 }
.scene { display: block; width: 100%; aspect-ratio: 960 / 500 }

.handle { position: absolute; aspect-ratio: 1; translate: -50% -50%; cursor: grab; touch-action: none; user-select: none }
.handle:active { cursor: grabbing }
.handle span {
  position: absolute;
  bottom: 74%;
  left: 76%;
  color: #f3d58a;
  font: italic clamp(0.7rem, 1.3vw, 1rem) var(--font-heading);
  white-space: nowrap;
}
.handle span::before { content: "↕ " }
.handle:focus-visible { border-radius: 50%; outline: 2px solid #f3d58a; outline-offset: max(-1vw, -14px) }
.keys { color: inherit; font: inherit }
.handle:not(:focus-visible) .keys { display: none }

.captions { position: absolute; inset: auto 0 1%; display: flex; flex-wrap: wrap; justify-content: center; gap: 0.4rem; pointer-events: none }
.captions span { padding: 0.15em 0.9em; border-radius: 1em; background: #101a19; font-size: clamp(0.7rem, 1.3vw, 1rem); font-weight: 600 }
.captions .quake { background: #f3d58a; color: #2a1c05 }
