.help { width: min(36rem, 100vw - 1.5rem); background: var(--panel); font-size: 0.95rem }
h2, h3 { color: #f3d58a; font-family: var(--font-heading) }
h2 { font-size: 1.4rem; outline: none }
h3 { font-size: 1.15rem }
