/* This has room for two lines, so that the river seldom changes its height. */
.coach {
  display: grid;
  place-items: center;
  min-height: 52px;
  padding-top: 4px;
  font-size: 15px;
  line-height: 1.35;
  text-align: center;
  text-wrap: balance;
}

.coach b { color: var(--you); }
.coach .warning { color: var(--ink); }
.coach .warning b { color: var(--ringing); }

.coach:has(button) { grid-template-columns: 1fr auto; column-gap: 8px; }

.count-in span { display: inline-block; width: 11px; height: 11px; margin-left: 7px; border: 1px solid var(--faint-ink); rotate: 45deg; }
.count-in .clicked { border-color: var(--ink); background: var(--ink); box-shadow: 0 0 8px var(--ink); }

@media (hover: none) {
  .letter { display: none; }
}

@media (max-width: 480px) {
  .coach { min-height: 46px; font-size: 14px; }
}

/* Beside the river, there's only a narrow column. */
@media (max-height: 559px) and (min-width: 540px), (max-height: 420px) and (min-width: 440px) {
  .coach:has(button) { grid-template-columns: 1fr; gap: 8px; align-content: center; }
}
