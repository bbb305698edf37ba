.timeline {
  position: relative;
  border: 1px solid var(--border);
  border-radius: 8px;
  background: var(--card);
}

.gone {
  position: absolute;
  inset: 0 auto 0 0;
  border-radius: 7px 0 0 7px;
  background: color-mix(in oklab, var(--ring) 18%, transparent);
}

.mark { position: absolute; top: 0; min-width: 3px; height: 6px; background: var(--destructive); }

ol {
  position: relative;
  display: grid;
  grid-template-columns: repeat(7, minmax(0, 1fr));
  margin: 0;
  padding: 0;
  list-style: none;
}

li {
  display: flex;
  align-items: center;
  justify-content: center;
  gap: 0 0.4rem;
  margin: 0;
  padding: 0.45rem 0;
  color: var(--muted-foreground);
}

li + li { border-left: 1px solid var(--border); }
.today { color: var(--foreground); }

/* The slider overhangs by half its thumb, so that the thumb's middle is on the minute. */
input {
  position: absolute;
  inset: 0 -7px;
  width: calc(100% + 14px);
  max-width: none;
  height: calc(100% + 7px);
  margin: 0;
  padding: 0;
  appearance: none;
  background: none;
  cursor: ew-resize;
  --needle: radial-gradient(circle at 50% calc(100% - 7px), var(--ring) 6px, transparent 7px), linear-gradient(var(--ring) 0 0) center / 2px 100% no-repeat;
}

input::-webkit-slider-runnable-track { height: 100%; background: none; }

input::-webkit-slider-thumb {
  appearance: none;
  width: 14px;
  height: 100%;
  margin: 0;
  border: 0;
  border-radius: 4px;
  background: var(--needle);
  box-shadow: none;
}

input::-moz-range-thumb {
  width: 14px;
  height: 100%;
  border: 0;
  border-radius: 4px;
  background: var(--needle);
  box-shadow: none;
}

@media (width < 52rem) {
  li { flex-direction: column; font-size: 0.72rem; line-height: 1.3; }
}

/* A high contrast theme would take these backgrounds away, so they use its colors instead. */
@media (forced-colors: active) {
  .gone, .mark, input { forced-color-adjust: none; }
  .gone, input { --ring: Highlight; }
  .mark { background: CanvasText; }
}
