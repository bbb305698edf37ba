/* The banner is placed with the rest of the header, in style.css. */
.banner:not(.sr-only) {
  display: grid;
  grid-template-columns: auto minmax(0, 1fr) auto;
  align-items: center;
  gap: 0.6rem;
  padding: 0.4rem 0.5rem 0.4rem 1rem;
  border-radius: 8px;
  background: #b3201a;
  color: white;
  /* Forced colors take away the red, and show this in its place. */
  outline: 2px solid transparent;
  outline-offset: -2px;
}

/* Sixteen alarms mustn't fill a phone's screen. */
.banner p {
  display: -webkit-box;
  -webkit-box-orient: vertical;
  -webkit-line-clamp: 2;
  margin: 0;
  overflow: hidden;
}

.banner button { background: var(--card); color: var(--foreground); }

.alarm-board { margin-bottom: 1rem; padding-block: 0.6rem; }
ol { margin: 0; padding: 0; list-style: none; }

.alarm {
  display: grid;
  grid-template-columns: auto minmax(0, 1fr) auto;
  align-items: center;
  gap: 0.6rem;
  min-height: 3rem;
  margin: 0;
  padding: 0.3rem 0;
  border-top: 1px solid var(--border);
  outline: none;
}

.about { display: flex; flex-wrap: wrap; gap: 0 1rem; font-variant-numeric: tabular-nums; }
.about span { color: var(--muted-foreground); }
.ringing, .ringing .state { color: var(--destructive); }
.ringing .state { font-weight: 650; }

@media (width < 40rem) {
  .about b { width: 100%; }
}
