.chart { height: 306px }

.bands { display: grid; grid-template-columns: repeat(auto-fit, minmax(7.9rem, 1fr)); gap: 0.4rem; margin: 0.8rem 0 0 }
.bands div { display: block; padding: 0.35rem 0.5rem; border-radius: 6px; background: #73684f1a }
.bands .wanted { background: #1d74421a }
.bands dt, .source { color: #655a45; font-size: 0.75rem }
.bands dd { margin: 0 }
.times { font-weight: 600 }
