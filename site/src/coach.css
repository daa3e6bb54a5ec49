/* This has room for two lines, so that the river seldom changes its height. */
.coach {
  display: grid;
  place-items: center;
  min-height: 52px;
  padding-top: 4px;
  font-size: 15px;
  line-height: 1.35;
  text-align: center;
  text-wrap: balance;
}

.coach b { color: var(--you); }
.coach .warning { color: var(--ink); }
.coach .warning b { color: var(--ringing); }

@media (hover: none) {
  .letter { display: none; }
}

@media (max-width: 480px) {
  .coach { min-height: 46px; font-size: 14px; }
}
