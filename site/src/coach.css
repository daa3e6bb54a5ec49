/* This has room for two lines, so that the river seldom changes its height. */
.coach {
  display: grid;
  place-items: center;
  min-height: 52px;
  padding-top: 4px;
  font-size: 15px;
  line-height: 1.35;
  text-align: center;
  text-wrap: balance;
}

.coach b { color: var(--you); }
.coach .warning { color: var(--ink); }
.coach .warning b { color: var(--ringing); }

.coach:has(button) { grid-template-columns: 1fr auto; column-gap: 8px; }

.count-in { display: flex; flex-wrap: wrap; gap: 4px 6px; align-items: center; justify-content: center; }
.count-in span { width: 26px; border-radius: 50%; box-shadow: inset 0 0 0 1px #ffffff38; color: var(--faint-ink); line-height: 26px; }
.count-in .clicked { background: var(--ink); color: var(--night); font-weight: 700; }

@media (hover: none) {
  .letter { display: none; }
}

@media (max-width: 480px) {
  .coach { min-height: 46px; font-size: 14px; }
}

/* Beside the river, there's only a narrow column. */
@media (max-height: 559px) and (min-width: 540px), (max-height: 420px) and (min-width: 440px) {
  .coach:has(button) { grid-template-columns: 1fr; gap: 8px; align-content: center; }
}
