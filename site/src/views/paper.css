.heading { display: flex; flex-wrap: wrap; align-items: center; justify-content: space-between; gap: 0.4rem 1rem; margin-bottom: 0.4rem }
.closer { outline: none; scroll-margin-top: 0.75rem }
.closer .heading { flex-wrap: nowrap; align-items: start }
.closer .heading > :last-child { flex: none }
.sheet { height: 408px; cursor: pointer }
.close-up { height: 220px }
