@import "stet/look";

@palette { color: #d9a94e; gray: warm }

:root {
  --brass: #d9a94e;
  --wall: #12201f;
  --panel: #1b2e2c;
  --paper: #fbf5e4;
  --radius: 8px;
  --font-heading: "Iowan Old Style", "Palatino Linotype", Georgia, "Liberation Serif", serif;
}

html, body, .page { background: var(--wall) }

.page { max-width: 1400px; margin: 0 auto; padding: 0 1.25rem 3rem }
.masthead { display: flex; align-items: center; justify-content: space-between; gap: 1rem; padding: 0.7rem 0 0.3rem }
.masthead h1 { color: #f3d58a; font-size: clamp(1.25rem, 4vw, 1.75rem) }

.workshop { display: grid; grid-template-columns: minmax(0, 1fr) 22rem; grid-template-rows: auto 1fr; gap: 1.25rem; align-items: start }
.bench [role=tabpanel] { margin: 0; padding: 0 }
.records { display: grid; grid-template-columns: minmax(0, 1fr); gap: 1.25rem }
.sidebar { display: grid; gap: 1rem; padding: 0.9rem; border-radius: 12px; outline: none; background: var(--panel) }

#table { scroll-margin-top: 12rem }

/* The parts stay beside the report, so that they can be changed while it's being read. */
@media (min-width: 941px) {
  .sidebar { grid-area: 1 / 2 / span 2; position: sticky; top: 0.75rem; max-height: calc(100dvh - 4.2rem); overflow-y: auto }
}

@media (max-width: 940px) {
  .page { padding-inline: 0.6rem }
  .workshop { grid-template-columns: minmax(0, 1fr) }
}

/* The report's pictures share these. */
.heading { display: flex; flex-wrap: wrap; align-items: center; justify-content: space-between; gap: 0.4rem 1rem; margin-bottom: 0.4rem }
.legend { display: flex; flex-wrap: wrap; gap: 0.2rem 1.2rem; margin: 0.5rem 0 0; padding: 0; color: #655a45; font-size: 0.8rem; list-style: none }
.legend li { display: flex; align-items: center; gap: 0.4rem; margin: 0 }
.legend li::before { content: ""; width: 1.3rem }
.key-ink::before { border-top: 3px solid #1c2150 }
.key-other::before { height: 7px; border-radius: 4px; background: radial-gradient(circle, #0b7f94 1.4px, transparent 1.8px) 0 0 / 7px 7px, #aee8ee }
.key-ground::before { border-top: 3px solid #ec7620 }
.key-background::before { border-top: 10px solid #d5d0c8 }
.key-lead-in::before { border-top: 10px solid #a9cbe8 }
.key-threshold::before { border-top: 2px dashed #1d7442 }
.key-stop::before { border-top: 2px solid #b3261e }
.key-bench::before { border-top: 3px dashed #1878c8 }
.legend .key-dot::before { width: 10px; height: 10px; border-radius: 50%; background: #73684f }
.legend .key-widest::before { width: 12px; height: 8px; background: #a625c4; clip-path: polygon(50% 0, 100% 100%, 0 100%) }

/* Forced colors leave a canvas alone, so its keys keep their colors too, each on a scrap of paper. */
@media (forced-colors: active) {
  .legend li { position: relative; isolation: isolate; gap: 0.6rem; padding-left: 0.25rem }
  .legend li::before, .legend li::after { forced-color-adjust: none; flex: none }
  .legend li::after { content: ""; position: absolute; z-index: -1; left: 0; width: 1.8rem; height: 1rem; border-radius: 3px; background: var(--paper) }
  .legend :is(.key-dot, .key-widest)::after { width: 1.2rem }
}
