.bar {
  display: flex;
  gap: 6px;
  align-items: center;
  padding-bottom: 8px;
  border-bottom: 1px solid var(--line);
}

.tally {
  display: flex;
  flex: 1;
  gap: 8px;
  justify-content: space-between;
  margin: 0 14px 0 0;
}

.tally div { display: flex; flex-direction: column-reverse; }
.tally dt { margin: 0; color: var(--faint-ink); font-size: 12px; font-weight: 400; white-space: nowrap; }
.tally dd { margin: 0; font: 22px/1.15 var(--font-heading); font-variant-numeric: lining-nums tabular-nums; }

/* This has room for two lines, so that the keys don't move when its words change. */
.coach {
  display: grid;
  place-items: center;
  height: 52px;
  font-size: 15px;
  line-height: 1.35;
  text-align: center;
  text-wrap: balance;
}

.coach b { color: var(--you); }
.coach .warning { color: var(--ink); }
.coach .warning b { color: var(--ringing); }

@media (hover: none) {
  .letter { display: none; }
}

@media (max-width: 480px) {
  .tally { margin-right: 4px; }
  .tally dt { font-size: 10.5px; }
  .coach { height: 46px; font-size: 14px; }
}
