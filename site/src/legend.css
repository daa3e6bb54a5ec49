ul { display: grid; grid-template-columns: 1fr 1fr; gap: 6px 10px; margin: 10px 0; padding: 0; list-style: none; }
li { display: flex; gap: 8px; align-items: center; font-size: 13px; }
p { color: var(--faint-ink); font-size: 13px; line-height: 1.4; }

.mark { flex: none; width: 15px; height: 15px; border-radius: 50%; }
.mark-yours { background: var(--you); }
.mark-partners { border: 4px solid var(--partner); }
.mark-both { background: var(--shared); box-shadow: 0 0 0 1.5px #fff; }
.mark-missed { border: 1.5px dashed var(--ink); }
.mark-unstopped { border-radius: 7px; background: var(--ringing); scale: 0.5 1.1; }
.mark-wrong::before { content: "✕"; display: block; font-size: 15px; line-height: 15px; text-align: center; }

@media (forced-colors: active) {
  .mark { forced-color-adjust: none; }
  .mark-both { box-shadow: 0 0 0 1px Canvas, 0 0 0 2.5px CanvasText; }
}
