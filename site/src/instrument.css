.instrument {
  display: grid;
  grid-template-columns: repeat(5, 1fr);
  padding-block: 14px 10px;
  border-radius: 4px 4px 18px 18px;
  background:
    radial-gradient(circle at 6px 0, var(--gold) 0 3px, transparent 3.5px) 0 3px / 12px 6px repeat-x,
    linear-gradient(var(--gold) 0 3px, transparent 3px),
    linear-gradient(#5d1712, #7d2117 60%, #4b120e);
  box-shadow: 0 18px 50px #000a, inset 0 -2px 0 #d8a84866;
  touch-action: none;
  user-select: none;
  -webkit-user-select: none;
  -webkit-tap-highlight-color: transparent;
}

.key {
  display: grid;
  gap: 8px;
  min-width: 0;
  padding-inline: 7%;
}

.pad {
  position: relative;
  width: 100%;
  padding: 0;
  border: 0;
  cursor: pointer;
}

.strikes {
  display: block;
  height: clamp(104px, 18vh, 160px);
  background: none;
}

/* A higher key has shorter bars. */
.bars {
  position: absolute;
  inset: calc((var(--key) - 1) * 2.5px) 0;
  display: flex;
  gap: 3px;
  border-radius: 6px;
}

.bar {
  position: relative;
  display: flex;
  flex: 1;
  align-items: end;
  justify-content: center;
  border-radius: 5px;
  background:
    radial-gradient(circle at 50% 13%, #24140a 0 2.5px, #f7e2a880 3px, transparent 4px),
    linear-gradient(170deg, #fff3 0, transparent 35%, #0000 60%, #0004),
    linear-gradient(90deg, #7a5220, #b3843a 20%, #e2bd6e 23%, #cfa352 55%, #bd8f42 77%, #8a5f26 80%, #684419);
  box-shadow: 0 4px 6px #0009;
}

.bar small {
  padding-bottom: 5px;
  color: #241403;
  font-size: 10.5px;
  font-variant-numeric: tabular-nums;
}

.bar::after {
  content: "";
  position: absolute;
  inset: 0;
  border-radius: inherit;
  background: #fff2c4;
  box-shadow: 0 0 22px 3px #ffd27a;
  opacity: 0;
}

.ringing .bar::after { animation: ring 4s cubic-bezier(0.1, 0.6, 0.3, 1); }

/* The two bars of a pair tremble against each other at the rate of the shimmer. */
.ringing .bar { animation: tremble var(--shimmer) ease-in-out infinite; }
.ringing .bar + .bar { animation-delay: calc(var(--shimmer) / -2); }

@keyframes ring { from { opacity: 0.7; } to { opacity: 0.08; } }
@keyframes tremble { 0%, 100% { translate: 0 -1px; } 50% { translate: 0 1px; } }

.next .bars { box-shadow: 0 0 0 2px #2a0c09, 0 0 0 4px var(--you), 0 0 24px 4px #ffb84d99; }

.numeral {
  position: absolute;
  top: 38%;
  left: 50%;
  display: grid;
  place-items: center;
  width: 32px;
  height: 32px;
  border-radius: 50%;
  background: #2a1608;
  color: #f3dca4;
  font: 600 18px var(--font-heading);
  translate: -50% -50%;
}

.next .numeral { background: var(--you); color: #2a1608; box-shadow: 0 0 0 2px #2a1608; }

.strikes kbd { position: absolute; top: 66%; left: 50%; translate: -50% -50%; }

.damps {
  display: flex;
  gap: 8px;
  align-items: center;
  justify-content: center;
  height: 44px;
  border-radius: 10px;
  background: #2c0b08;
  color: #d9a98a;
  box-shadow: inset 0 2px 5px #0009;
  transition: background 0.1s, color 0.1s;
}

.to-stop .damps { background: #f6e7cf; color: #3a0f0a; }
.left-ringing .damps { background: var(--ringing); color: #2c0610; box-shadow: 0 0 18px var(--ringing); }

@media (hover: none) {
  kbd { display: none; }
  .numeral { top: 48%; }
}

@media (max-width: 480px) {
  .key { padding-inline: 4%; }
  .bar small { font-size: 9px; }
}

@media (max-height: 559px) {
  .instrument { padding-block: 12px 6px; }
  .key { gap: 5px; padding-inline: 4%; }
  .strikes { height: clamp(64px, 20vh, 104px); }
  .bars { inset-block: calc((var(--key) - 1) * 1px); }
  .bar small { padding-bottom: 1px; font-size: 9px; }
  .numeral { top: 24%; width: 24px; height: 24px; font-size: 15px; }
  .strikes kbd { top: 60%; line-height: 16px; }
  .damps { height: 36px; }
}

@media (max-height: 559px) and (hover: none) {
  .numeral { top: 44%; }
}

@media (prefers-reduced-motion: reduce) {
  .ringing .bar { animation: none; }
}

@media (forced-colors: active) {
  .pad { forced-color-adjust: none; }
  kbd { border-color: CanvasText; background: Canvas; }

  .bar, .damps { background: Canvas; color: CanvasText; box-shadow: inset 0 0 0 1.5px CanvasText; }
  .bar small { color: inherit; }
  .numeral, .next .numeral { background: Canvas; color: CanvasText; box-shadow: 0 0 0 1.5px CanvasText; }

  /* A ringing bar has a cap in place of its glow. */
  .ringing .bar::after { height: 10px; background: currentColor; box-shadow: none; opacity: 1; animation: none; }

  .next .bar { background: Highlight; color: HighlightText; }
  .next .bars { box-shadow: 0 0 0 2px Canvas, 0 0 0 5px Highlight; }

  .to-stop .damps { background: CanvasText; color: Canvas; }
  .left-ringing .damps { background: var(--ringing); color: Canvas; box-shadow: inset 0 0 0 3px CanvasText, inset 0 0 0 6px Canvas; }
}
