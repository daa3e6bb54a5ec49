.chooser { grid-area: figures; }

ul { display: grid; gap: 2px; margin: 8px -10px 0; padding: 0; list-style: none; }

li { display: flex; align-items: center; }
.small-print { margin-top: 6px; line-height: inherit; }

.choice {
  display: flex;
  gap: 12px;
  align-items: center;
  flex: 1;
  padding: 8px 10px;
  border-radius: var(--radius);
  text-align: left;
}

.choice:hover { background: #ffffff0c; }
.choice[aria-pressed="true"] { background: #d8a8481c; box-shadow: inset 0 0 0 1px #d8a84877; }

.sketch { flex: none; width: 56px; height: 36px; overflow: visible; }
.flag, .blank { display: grid; place-items: center; font-size: 20px; }
.flag { color: var(--ringing); }
.blank { color: var(--faint-ink); }

polyline {
  fill: none;
  stroke: currentColor;
  stroke-width: 2;
  stroke-linecap: round;
  stroke-linejoin: round;
}

circle { fill: currentColor; }
.you { color: var(--you); }
.partner { color: var(--partner); }

.words { display: grid; flex: 1; grid-template-columns: 1fr auto; align-items: baseline; }
.speeds { display: grid; font-size: 12px; text-align: right; }
.best { color: var(--gold); }
.pass { color: var(--partner); }
.words b { font: 17px/1.25 var(--font-heading); }
.words small { grid-column: 1 / -1; color: var(--faint-ink); font-size: 12.5px; line-height: 1.3; }

@media (max-width: 760px) {
  ul { margin: 8px 0 14px; }
}

@media (forced-colors: active) {
  .choice[aria-pressed="true"] { border-color: Highlight; background: Canvas; color: CanvasText; box-shadow: inset 0 0 0 4px Highlight; }
}
