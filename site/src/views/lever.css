input { width: 100%; min-width: 0; height: 1.5rem; min-height: 0; accent-color: var(--brass) }
