ul { margin: 0; padding: 0; list-style: none; }

.device {
  display: grid;
  grid-template-columns: auto 1fr auto;
  align-items: center;
  gap: 0.15rem 0.75rem;
  margin: 0;
  padding: 0.55rem 0;
  border-top: 1px solid var(--border);
  outline: none;
}

.device:last-child { padding-bottom: 0; }
.device-heat { --tone: var(--heat); }
.device-vents { --tone: var(--vents); }
.device-shade { --tone: var(--shade); }
.device-mist { --tone: var(--mist); }

.dial {
  grid-row: span 2;
  align-self: start;
  display: grid;
  place-items: center;
  width: 2.7rem;
  height: 2.7rem;
  border-radius: 50%;
  background: radial-gradient(closest-side, var(--card) 80%, transparent 84%), conic-gradient(var(--tone) var(--level), var(--border) 0);
  forced-color-adjust: none;
}
.dial, .level { color: var(--muted-foreground); }
.running .dial, .running .level { color: var(--tone); }
.locked .dial, .locked .level { color: var(--destructive); }

h3 { margin: 0; font: 650 1rem var(--font-sans); }
.buttons { display: flex; gap: 0.35rem; }

/* Room is kept for two lines, so that the buttons below stay put as the words change. */
.why, .dew-watch {
  min-height: 2lh;
  color: var(--muted-foreground);
  font-variant-numeric: tabular-nums;
}

.why, .override { grid-column: 2 / -1; }

.override {
  display: flex;
  justify-content: space-between;
  padding: 0.25rem 0.6rem;
  border-radius: 6px;
  background: var(--tint-1);
  color: var(--ink-1);
}
