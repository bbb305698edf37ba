@import "stet/look";

@palette { color: #2b7a4b }

:root {
  --page: light-dark(#f3f6f0, #101512);
  --font-heading: "Iowan Old Style", "Palatino Linotype", Georgia, serif;
}

html, body { background: var(--page); }

.desk { max-width: 92rem; margin: 0 auto; padding: 0 clamp(0.6rem, 2vw, 1.5rem) 2rem; }
.top { display: grid; gap: 0.6rem; padding: 0.75rem 0; background: var(--page); }

@media (width >= 62rem) and (height >= 36rem) {
  html { scroll-padding-top: 8rem; }
  .top { position: sticky; top: 0; z-index: 5; }
}
