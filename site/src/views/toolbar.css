.toolbar { display: flex; flex-wrap: wrap; align-items: center; gap: 0.5rem 1.25rem; }
h1 { display: flex; align-items: center; gap: 0.5rem; margin: 0 auto 0 0; font-size: 1.3rem; color: var(--primary-text); }
.clock { margin: 0; font-size: 1.3rem; font-weight: 650; font-variant-numeric: tabular-nums; }
.transport { display: flex; flex-wrap: wrap; gap: 0.4rem; }
.play { min-width: 5.6rem; }
select { width: auto; }

@media (width < 40rem) {
  h1, .clock { width: 100%; font-size: 1.15rem; }
}
