.compare { padding: 0.6rem 0.8rem; border-radius: var(--radius); background: #73684f1a }
.compare p { margin: 0 }

.chooser { display: flex; flex-wrap: wrap; align-items: center; gap: 0.3rem 0.8rem }
.chooser select { flex: 1 1 16rem; width: auto; min-width: 0; text-overflow: ellipsis }

.differences { display: flex; flex-wrap: wrap; gap: 0.1rem 1.4rem; margin: 0.5rem 0 0.2rem; padding: 0; list-style: none }
.differences li { margin: 0 }
.shifts { font-weight: 600 }
