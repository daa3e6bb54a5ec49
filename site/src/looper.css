header { display: flex; align-items: baseline; justify-content: space-between; }

.controls { display: flex; gap: 8px; align-items: center; margin-block: 6px; }
select { flex: 1; min-width: 0; }

/* This has room for two lines, so that what's below doesn't move as you choose. */
.advice { min-height: 2.8em; color: var(--faint-ink); font-size: 13px; line-height: 1.4; }
.no-loop { color: var(--ringing); }
