header { display: flex; gap: 2px; align-items: center; margin-bottom: 6px; }
h2 { flex: 1; }
.length { min-width: 62px; text-align: center; font-variant-numeric: tabular-nums; }

.notes { display: flex; }
.column { display: grid; flex: 1; grid-template-rows: repeat(5, 26px) 18px; min-width: 0; border-radius: 6px; }
.column:first-child { flex: 0 0 14px; }
.column small { place-self: center; color: var(--faint-ink); font-size: 10px; }

.looped { border-radius: 0; background: #d8a84822; box-shadow: inset 0 2px var(--gold), inset 0 -2px var(--gold); }
.looped small { color: var(--ink); font-weight: 700; }
.notes:has(.looped) .column:not(.looped) .cell { opacity: 0.45; }

.playing { background: #ffffff22; }
.looped.playing { background: #ffe2a844; }
.at-fault { border-radius: 0; background: #ff6b8b38; }

.cell { display: grid; place-items: center; width: 100%; min-width: 0; min-height: 0; padding: 0; background: none; }
.cell:hover { background: #ffffff14; }

.dot-silent::before { width: 4px; height: 4px; background: #ffffff38; }
.dot-unsplit::before { background: var(--faint-ink); }

.caption { min-height: 2.8em; margin: 6px 0 0; }
.flagged { display: flex; gap: 8px; color: var(--ringing); }

@media (hover: none) {
  .column { grid-template-rows: repeat(5, 36px) 18px; }
}

@media (forced-colors: active) {
  .notes { forced-color-adjust: none; }

  .looped, .looped.playing, .playing, .at-fault { background: none; }
  .looped { box-shadow: inset 0 3px CanvasText, inset 0 -3px CanvasText; }
  .notes:has(.looped) .column:not(.looped) .cell { opacity: 0.8; }
  .playing { outline: 2px solid Highlight; outline-offset: -1px; }
  .at-fault { outline: 2px dashed var(--ringing); outline-offset: -2px; }

  .cell { border: 0; }
  .cell:hover { background: none; box-shadow: inset 0 0 0 1px CanvasText; }
  .dot-silent::before { background: CanvasText; }
}
