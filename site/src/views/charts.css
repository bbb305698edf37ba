.charts {
  --gutter: 5.2rem;
  --truth: light-dark(#7cc79a, #357f57);
  --sensor: light-dark(#d08a12, #e0ac4c);
  font-variant-numeric: tabular-nums;
}

.chart, .lane { display: grid; grid-template-columns: var(--gutter) minmax(0, 1fr); margin: 0; }
.chart { grid-template-rows: auto 6rem; row-gap: 0.5rem; margin-bottom: 0.3rem; }

.legend, figcaption {
  display: flex;
  flex-wrap: wrap;
  gap: 0 1rem;
  color: var(--muted-foreground);
  font-size: 0.82rem;
}

figcaption { grid-column: 1 / -1; margin: 0; color: var(--foreground); }
figcaption b, .inspected { margin-right: auto; }

.key::before {
  content: "";
  display: inline-block;
  width: 1rem;
  height: 2px;
  margin-right: 0.35rem;
  border-radius: 2px;
  vertical-align: middle;
  background: var(--tone);
  forced-color-adjust: none;
}

.key.truth::before { height: 6px; }
.key.limit::before { background: repeating-linear-gradient(90deg, var(--tone) 0 6px, transparent 0 10px); }
.key.comfort::before, .key.hazard::before { height: 0.7rem; }

.plot { display: block; width: 100%; height: 100%; touch-action: pan-y; cursor: crosshair; }
path { vector-effect: non-scaling-stroke; fill: var(--tone); }
.line { fill: none; stroke: var(--tone); stroke-linejoin: round; stroke-linecap: round; }
.truth { --tone: var(--truth); stroke-width: 6; }
.belief { --tone: var(--foreground); stroke-width: 1.4; }
.sensor { --tone: var(--sensor); stroke-width: 1.2; }
.limit { --tone: var(--destructive); stroke-width: 1.4; stroke-dasharray: 5 4; }
.comfort { --tone: color-mix(in oklab, var(--success-mark) 13%, transparent); }
.hazard { --tone: color-mix(in oklab, var(--destructive) 18%, transparent); }
.grid { stroke: var(--border); }
.cursor { stroke: var(--muted-foreground); }

.values, .times {
  position: relative;
  color: var(--muted-foreground);
  font-size: 0.72rem;
  line-height: 1;
}

.values span { position: absolute; right: 0.5rem; translate: 0 -50%; }
.times { height: 0.75rem; margin-left: var(--gutter); }
.times span { position: absolute; translate: -50% 0; }

.lanes { display: grid; gap: 3px; }

.lane {
  grid-template-rows: 1.4rem;
  align-items: center;
  color: var(--muted-foreground);
  font-size: 0.72rem;
  line-height: 1;
}

.lane.thin { grid-template-rows: 0.8rem; }
.lane > span { display: flex; justify-content: space-between; padding-right: 0.5rem; }
.lane b, .lane .on { color: var(--tone); font-weight: 650; }
.lane .plot { background: var(--muted); }
.lane-heat { --tone: var(--heat); }
.lane-vents { --tone: var(--vents); }
.lane-shade { --tone: var(--shade); }
.lane-mist, .lane-wet { --tone: var(--mist); }
.lane-flagged { --tone: var(--destructive); }
.lane-wind { --tone: var(--muted-foreground); }
.lane-outvoted { --tone: var(--warning); }
.area { opacity: 0.8; }

@media (width >= 62rem) {
  .charts { grid-area: 2 / 1; }
}

@media (width < 75rem) {
  .inspected { width: 100%; }
}

@media (width < 30rem) {
  figcaption b { width: 100%; }
}
