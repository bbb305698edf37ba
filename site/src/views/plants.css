.stem, .tomato, .cucumber { fill: none; stroke-linecap: round; }
.stem { stroke: #3d7a3a; stroke-width: 2.5; }
.tomato { stroke: #e2492f; stroke-width: 10; }
.cucumber { stroke: #1f5c2e; stroke-width: 6; }
.pot { fill: #c4703f; }
.leaf { fill: #47a04b; stroke: #2c6b34; stroke-width: 0.7; }
.leaf.seedlings, .leaf.lettuce { fill: #8bcb55; }
.mold { fill: #b9b3ad; stroke: #6f6862; stroke-width: 1.5; stroke-dasharray: 1 1.5; }
.dew { fill: #a8e1ff; stroke: white; }
