.toolbar { display: flex; flex-wrap: wrap; align-items: center; gap: 0.5rem 1.25rem; }

h1 {
  display: flex;
  align-items: center;
  gap: 0.5rem;
  margin: 0;
  font-size: 1.3rem;
  color: var(--primary-text);
}

hgroup { display: block; margin-right: auto; }
hgroup p { margin: 0; color: var(--muted-foreground); font-size: 0.78rem; }
.clock { margin: 0; font-size: 1.3rem; font-weight: 650; font-variant-numeric: tabular-nums; }
.transport { display: flex; flex-wrap: wrap; gap: 0.4rem; }
.play { min-width: 5.6rem; }
button:not(.primary) { border: 1px solid var(--border); background: var(--card); }
button:not(.primary):enabled:hover { background: var(--accent); }
select { width: auto; }

@media (width < 40rem) {
  hgroup, .clock, .transport { width: 100%; }
  .clock { font-size: 1.05rem; line-height: 1; }
  .transport { gap: 0.25rem; }
  button { flex: auto; padding-inline: 0.4rem; }
  .play { min-width: 4.8rem; }
}
