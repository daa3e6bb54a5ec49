header { display: flex; align-items: baseline; justify-content: space-between; }
.speed { font-variant-numeric: tabular-nums; }

.controls { display: flex; gap: 14px; align-items: center; margin-block: 6px; }
input { flex: 1; min-width: 0; }
p { color: var(--faint-ink); font-size: 13px; line-height: 1.4; }
