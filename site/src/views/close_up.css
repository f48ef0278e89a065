.closer { outline: none; scroll-margin-top: 0.75rem }
.closer .heading { flex-wrap: nowrap; align-items: start }
.closer .heading > :last-child { flex: none }
.close-up { height: 220px }
