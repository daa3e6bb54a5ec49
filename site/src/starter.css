.speed { font-variant-numeric: tabular-nums; }

.controls { display: flex; gap: 14px; align-items: center; margin-block: 6px; }
input { flex: 1; min-width: 0; }
