.rate { font-variant-numeric: tabular-nums; }

svg { display: block; width: 100%; margin-block: 8px 4px; }
.swells { fill: #d8a84840; stroke: var(--gold); stroke-linejoin: round; }

input { width: 100%; }
