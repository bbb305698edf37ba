.scene { overflow: hidden; border-radius: 12px 12px 0 0; background: #1c3327; }
.picture { display: block; width: 100%; }

.station {
  display: flex;
  flex-wrap: wrap;
  gap: 0.1rem 1.4rem;
  margin: 0;
  padding: 0.45rem 1rem;
  list-style: none;
  color: #e6f1e8;
  font-variant-numeric: tabular-nums;
}

.station li { display: flex; align-items: center; gap: 0.35rem; margin: 0; }
.high-wind { color: #ffd166; font-weight: 650; }

.bay { cursor: pointer; }
.glass { fill: white; }

.panes, .frame, .vent, .pipe, .shimmer, .mist {
  fill: none;
  stroke-linecap: round;
  stroke-linejoin: round;
}

.panes { stroke: white; opacity: 0.4; }
.frame { stroke: #f6f9f6; stroke-width: 4; }
.footing { stroke: #8c8578; stroke-width: 6; }
.chosen .footing { stroke: #ffd166; }
.soil { fill: #5c4330; }

.vent { stroke: #0f9488; stroke-width: 6; }
.vent.jammed { stroke: #e03c31; }
.screen { fill: #8f6fd0; }
.shadow { fill: #241a45; opacity: 0.13; }
.pipe { stroke: #7d8589; stroke-width: 5; }
.warmth .pipe { stroke: #ff6a24; }
.shimmer { stroke: #ff8a45; stroke-width: 2.5; stroke-dasharray: 16 8; }
.mist { stroke: #3b93e6; stroke-width: 2.2; stroke-dasharray: 0 8; }
.flag { fill: #e03c31; stroke: white; stroke-width: 2; }

.sensor rect { fill: white; stroke: #51625a; }
.sensor text { fill: #1c3327; font-size: 13px; font-weight: 700; text-anchor: middle; }
.sensor.faulty rect { fill: #ffd166; }
.sensor.out rect { fill: #c92f25; stroke: white; }
.sensor.out text { fill: white; text-decoration: line-through; }

@media (prefers-reduced-motion: no-preference) {
  .mist, .shimmer { animation: flow 1.4s linear infinite; }
}

@keyframes flow { to { stroke-dashoffset: -24; } }
