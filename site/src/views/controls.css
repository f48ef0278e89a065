.controls {
  --gap: 0.45rem;
  display: flex;
  flex-wrap: wrap;
  align-items: center;
  justify-content: space-between;
  gap: 0.7rem;
  min-height: 4rem;
  padding: 0.7rem 0.9rem;
  border-radius: 0 0 12px 12px;
  background: var(--panel);
}
