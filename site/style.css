@import "stet/look";

@palette { color: #2b7a4b }

:root {
  --page: light-dark(#f3f6f0, #101512);
  --heat: light-dark(#d9560f, #ff9350);
  --vents: light-dark(#0d857a, #43cdbf);
  --shade: light-dark(#7a57c2, #b49af0);
  --mist: light-dark(#2379cf, #6cb4f7);
  --font-heading: "Iowan Old Style", "Palatino Linotype", Georgia, serif;
}

html, body { background: var(--page); }

/* While the save is being read, this lets a reload scroll back to where the grower was. */
.opening { height: 1000rem; }

.desk { max-width: 92rem; margin: 0 auto; padding: 0 clamp(0.6rem, 2vw, 1.5rem) 2rem; }
.top { display: grid; gap: 0.6rem; padding: 0.75rem 0; background: var(--page); }

@media (height >= 36rem) {
  html { scroll-padding-top: 11rem; --banner-end: 15rem; }
  .top { position: sticky; top: 0; z-index: 5; }
}

/* Only the alarm banner stays on a short screen, which it couldn't do from inside the header's box. */
@media (height < 36rem) {
  .top { display: contents; }
  .top > :not(.sr-only) { margin-block: 0.75rem; }
  html { --banner-end: 25vh; }
}

/* The focus and any dialog keep below a ringing alarm's banner. */
html:has(.banner p) { scroll-padding-top: var(--banner-end); }
.top:has(.banner p) ~ dialog { top: var(--banner-end); max-height: calc(100dvh - var(--banner-end) - 1rem); }

/* On a phone the title scrolls away, and the clock stays. */
@media (width < 40rem) {
  .top { top: -3.6rem; }
}

main, .bay-panel, .controls { display: grid; grid-template-columns: minmax(0, 1fr); gap: 1rem; }
.bay-panel { margin: 0; padding: 0; }

.panel {
  display: grid;
  grid-template-columns: minmax(0, 1fr);
  align-content: start;
  gap: 0.6rem;
  padding: 0.9rem 1rem;
  border: 1px solid var(--border);
  border-radius: 12px;
  background: var(--card);
  --background: var(--card);
}

.panel > header {
  display: flex;
  flex-wrap: wrap;
  align-items: center;
  justify-content: space-between;
  gap: 0.5rem;
}

.panel h2 { margin: 0; font-size: 1.2rem; }
.panel p { margin: 0; }
.full-width { grid-column: 1 / -1; }

/* In one column, the charts come before the things to try. */
@media (width < 62rem) {
  .controls { display: contents; }
  .controls > :last-child { order: 1; }
}

/* On a wide screen, the chosen bay's panel wraps around the picture. */
@media (width >= 62rem) {
  main { grid-template-columns: minmax(0, 1fr) 26rem; grid-template-rows: auto 1fr; }
  .house { grid-area: 1 / 1; z-index: 1; }
  .bay-panel { grid-area: 1 / 1 / 3 / 3; grid-template: subgrid / subgrid; }
  .controls { grid-area: 1 / 2 / 3; grid-template-rows: auto auto auto 1fr; }
}
