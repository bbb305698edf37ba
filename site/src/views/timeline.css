.timeline { position: relative; border: 1px solid var(--border); border-radius: 8px; background: var(--card); }
.gone { position: absolute; inset: 0 auto 0 0; border-radius: 7px 0 0 7px; background: color-mix(in oklab, var(--ring) 18%, transparent); }
ol { position: relative; display: grid; grid-template-columns: repeat(7, minmax(0, 1fr)); margin: 0; padding: 0; list-style: none; }
li { display: flex; align-items: center; justify-content: center; gap: 0 0.4rem; margin: 0; padding: 0.45rem 0; color: var(--muted-foreground); }
li + li { border-left: 1px solid var(--border); }
.today { color: var(--foreground); }

/* The slider overhangs by half its thumb, so that the thumb's middle is on the minute. */
input { position: absolute; inset: 0 -4px; width: calc(100% + 8px); max-width: none; height: 100%; margin: 0; padding: 0; appearance: none; background: none; cursor: ew-resize; }
input::-webkit-slider-runnable-track { height: 100%; background: none; }
input::-webkit-slider-thumb { appearance: none; width: 8px; height: 100%; margin: 0; border: 0; border-radius: 4px; background: var(--ring); }
input::-moz-range-thumb { width: 8px; height: 100%; border: 0; border-radius: 4px; background: var(--ring); }

@media (width < 52rem) {
  li { flex-direction: column; font-size: 0.72rem; line-height: 1.3; }
}
