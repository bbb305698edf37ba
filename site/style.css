@import "stet/look";

@palette { color: #2b7a4b }

:root {
  --page: light-dark(#f3f6f0, #101512);
  --heat: light-dark(#d9560f, #ff9350);
  --vents: light-dark(#0d857a, #43cdbf);
  --shade: light-dark(#7a57c2, #b49af0);
  --mist: light-dark(#2379cf, #6cb4f7);
  --font-heading: "Iowan Old Style", "Palatino Linotype", Georgia, serif;
}

html, body { background: var(--page); }

/* While the save is being read, this lets a reload scroll back to where the grower was. */
.opening { height: 1000rem; }

.desk { max-width: 92rem; margin: 0 auto; padding: 0 clamp(0.6rem, 2vw, 1.5rem) 2rem; }

/* The header sticks to the top of the screen, and the alarm banner is its last row. All of the
   banner's placing is here, and views/alarm_board.css has only its look. */
.top {
  position: sticky;
  top: 0;
  z-index: 5;
  display: grid;
  gap: 0.6rem;
  padding: 0.75rem 0;
  background: var(--page);
}

/* These were measured where the toolbar wraps, at a width of 40rem. A wider screen's header is
   shorter, and the narrowest phones' is a little taller. */
html {
  /* The toolbar and the timeline come to 10.9rem. */
  --header-end: 11rem;
  /* A banner of two lines adds 3.3rem to that, and its gap 0.6rem. */
  --banner-end: 15rem;
}

/* The focus keeps below the header. While an alarm rings, it and any dialog keep below the banner. */
html { scroll-padding-top: var(--header-end); }
html:has(.banner p) { scroll-padding-top: var(--banner-end); }
.top:has(.banner p) ~ dialog { top: var(--banner-end); max-height: calc(100dvh - var(--banner-end) - 1rem); }

/* On a phone the title scrolls away, and the clock stays. This is the header's padding of 0.75rem,
   the title's 2.6rem, and half of the 0.5rem between that and the clock. */
@media (width < 40rem) {
  .top { top: -3.6rem; }
}

/* The header would crowd a short screen, so only the banner sticks, and takes at most a quarter of
   it. It couldn't stick from inside the header's box. */
@media (height < 36rem) {
  html { --header-end: auto; --banner-end: 25vh; }
  .top { display: contents; }
  .top > :not(.sr-only) { margin-block: 0.75rem; }
  .banner:not(.sr-only) { position: sticky; top: 0; z-index: 5; max-height: var(--banner-end); overflow: hidden; }
}

main, .bay-panel, .controls { display: grid; grid-template-columns: minmax(0, 1fr); gap: 1rem; }
.bay-panel { margin: 0; padding: 0; }

.panel {
  display: grid;
  grid-template-columns: minmax(0, 1fr);
  align-content: start;
  gap: 0.6rem;
  padding: 0.9rem 1rem;
  border: 1px solid var(--border);
  border-radius: 12px;
  background: var(--card);
  --background: var(--card);
}

.panel > header {
  display: flex;
  flex-wrap: wrap;
  align-items: center;
  justify-content: space-between;
  gap: 0.5rem;
}

.panel h2 { margin: 0; font-size: 1.2rem; }
.panel p { margin: 0; }
.full-width { grid-column: 1 / -1; }

/* In one column, the charts come before the things to try. */
@media (width < 62rem) {
  .controls { display: contents; }
  .controls > :last-child { order: 1; }
}

/* On a wide screen, the chosen bay's panel wraps around the picture. */
@media (width >= 62rem) {
  main { grid-template-columns: minmax(0, 1fr) 26rem; grid-template-rows: auto 1fr; }
  .house { grid-area: 1 / 1; z-index: 1; }
  .bay-panel { grid-area: 1 / 1 / 3 / 3; grid-template: subgrid / subgrid; }
  .controls { grid-area: 1 / 2 / 3; grid-template-rows: auto auto auto 1fr; }
}
