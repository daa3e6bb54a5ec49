.transport {
  display: flex;
  gap: 6px;
  align-items: center;
  padding-bottom: 8px;
  border-bottom: 1px solid var(--line);
}

.tally { display: flex; flex: 1; gap: 8px; justify-content: space-between; margin: 0 6px 0 0; }
.tally div { display: flex; flex-direction: column-reverse; justify-content: flex-end; }

/* Where there's no room for them, the labels take a second line, which is set close. */
.tally dt { margin: 0; padding-block: 0.25em; color: var(--faint-ink); font-size: 11.5px; font-weight: 400; line-height: 1; }
.tally dd { margin: 0; font: 22px/1.15 var(--font-heading); font-variant-numeric: lining-nums tabular-nums; }

input { flex: 2; min-width: 0; }
button { flex: none; }
.listen { width: 88px; padding-inline: 0; }

@media (max-width: 480px) {
  .transport { gap: 2px; }
  .tally { gap: 5px; margin-right: 0; }
  .tally dt { font-size: 10px; }
  .listen { width: 66px; font-size: 14px; }
  .listen :global(svg) { display: none; }
}

/* Beside the river, there's only a narrow column. */
@media (max-height: 559px) and (min-width: 540px), (max-height: 420px) and (min-width: 440px) {
  .transport { flex-wrap: wrap; gap: 10px 6px; }
  .tally { display: grid; flex-basis: 100%; grid-template-columns: 1fr 1fr; margin: 0; }
  .tally dt { white-space: nowrap; }
  input { flex-basis: 100%; }
}

/* A touch screen's buttons are taller, and would push the keys off the shortest. */
@media (pointer: coarse) and (max-height: 340px) {
  .transport, .tally { row-gap: 2px; }
}
