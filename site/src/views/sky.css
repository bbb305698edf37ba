.rain, .gust { fill: none; stroke: #eaf4ff; stroke-linecap: round; opacity: 0.65; }
.rain { stroke-dasharray: 9 31; }
.gust { stroke-width: 2; stroke-dasharray: 80 160; }

@media (prefers-reduced-motion: no-preference) {
  .rain { animation: blow 1.2s linear infinite; }
  .gust { animation: blow 0.6s linear infinite; }
}

@keyframes blow { to { stroke-dashoffset: -240; } }
