.controls { display: flex; gap: 8px; align-items: center; margin-block: 6px; }
select { flex: 1; min-width: 0; }

/* This has room for two lines, so that what's below doesn't move as you choose. */
.advice { min-height: 2.8em; }
.no-loop { color: var(--ringing); }

.loop-sign {
  display: flex;
  flex: none;
  gap: 6px;
  place-self: center;
  align-items: center;
  height: 32px;
  min-height: 0;
  margin-top: 6px;
  padding: 0 10px;
  border: 1px solid var(--gold);
  border-radius: 16px;
  background: #33281a;
  font-size: 13px;
  white-space: nowrap;
}

.loop-sign:hover { background: #4a3820; }

/* The smallest windows have no row to spare, so it sits on the line under the tally. */
@media (max-height: 420px) and (max-width: 439px) {
  .loop-sign { z-index: 1; height: 20px; margin-block: -9px -7px; font-size: 12px; }
}
