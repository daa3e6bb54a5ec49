.report {
  display: flex;
  flex: 1;
  flex-direction: column;
  gap: 4px;
  justify-content: center;
  min-height: 0;
  padding-block: 6px;
  outline: none;
  container-type: size;
}

header { display: flex; gap: 6px; align-items: center; }
header button { flex: none; }
h2 { flex: 1; color: var(--ink); font: clamp(15px, 5cqw, 26px)/1.1 var(--font-heading); letter-spacing: 0; text-transform: none; }
.passed h2 { color: var(--you); }

@container (max-width: 290px) {
  header { gap: 4px; }
  header button:not(.icon) { padding-inline: 5px; }
}

/* This is closer set in a small window, and scrolls in the smallest. */
.findings {
  --room: clamp(0px, 3.5cqh - 6px, 9px);
  display: grid;
  grid-auto-rows: max-content;
  grid-template-columns: minmax(0, 1fr);
  gap: calc(2px + var(--room));
  min-height: 0;
  overflow-y: auto;
  font-size: clamp(12px, 3.6cqw, 14px);
  line-height: 1.3;
}

.reasons { color: var(--ringing); }

.counts { overflow-x: auto; }
th, td { padding: var(--room) 4px; white-space: nowrap; }
:is(th, td):not(:first-child) { text-align: end; }

/* The line under the headings takes no height, which a small window can't spare. */
th { position: relative; border: 0; box-shadow: 0 1px var(--input); font-size: inherit; }

.weakest { background: #ff6b8b28; }
.zero, .unkept { color: var(--faint-ink); }

.facts { display: flex; flex-wrap: wrap; gap: 0 12px; margin: 0; }
.facts div { display: flex; gap: 5px; }
.facts dt { margin: 0; color: var(--faint-ink); font-size: inherit; font-weight: 400; }
.facts dd { margin: 0; font-weight: 700; }

@media (forced-colors: active) {
  th { border-bottom: 1px solid; }
  .weakest { border-inline: 2px solid Highlight; }
}
