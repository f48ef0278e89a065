.controls {
  --gap: 0.45rem;
  display: flex;
  flex-wrap: wrap;
  align-items: center;
  justify-content: space-between;
  gap: 0.7rem;
  min-height: 4rem;
  padding: 0.7rem 0.9rem;
  border-radius: 0 0 12px 12px;
  background: var(--panel);
}

.clock { font-size: 1.25rem; font-weight: 600; font-variant-numeric: tabular-nums }
progress { flex: 1 1 8rem; width: auto }
.run { position: sticky; bottom: 0.5rem; min-height: 2.9rem; background: var(--brass); color: #2a1c05; font-size: 1.05rem; font-weight: 700 }
.run:hover { background: #f3d58a }

@media (forced-colors: active) {
  progress { forced-color-adjust: none; outline: 1px solid CanvasText }
}
