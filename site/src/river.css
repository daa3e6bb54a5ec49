/* The picture is cropped at its top. It's never taller than its own shape, or its lanes would leave
   their keys. Where there's no room for six pulses, it gives up its past before the notes to come.
   A pulse is 9.2cqw high. */
.river {
  --sunk: clamp(0px, 55cqw - 100cqh, 26cqw);
  position: absolute;
  bottom: calc(-1 * var(--sunk));
  width: 100%;
  height: auto;
  max-height: calc(100% + var(--sunk));
  mask-image: linear-gradient(transparent, #000 22%);
  user-select: none;
}

.you { color: var(--you); }
.partner { color: var(--partner); }

line, path { fill: none; stroke-linecap: round; }
text { font-family: var(--font-sans); text-anchor: middle; dominant-baseline: central; }

.lane { stroke: #ffffff12; }
.pulse { stroke: #ffffff09; }
.gong { stroke: #d8a84866; stroke-dasharray: 1 6; stroke-width: 1.5; }
.gong-label { fill: #d8a848b0; font: italic 13px var(--font-heading); dominant-baseline: auto; }

.click { stroke: var(--ink); stroke-width: 3; stroke-dasharray: 12 10; opacity: 0.6; }
.click-label { fill: var(--ink); font: italic 19px var(--font-heading); }

.past { fill: #0a0b10; opacity: 0.7; }
.now { stroke: #f3e9d8; stroke-width: 1.5; opacity: 0.7; }

.current path { stroke: currentColor; }
.glow { stroke-width: 30; opacity: 0.09; }
.strand { stroke-width: 1.2; opacity: 0.5; }
.ties { stroke-width: 6; opacity: 0.85; }

.bead { fill: currentColor; stroke: var(--night); stroke-width: 2; }
.bead.partner { fill: var(--night); stroke: currentColor; stroke-width: 5; }
.letter { fill: #2a1608; font-size: 14px; font-weight: 700; }
.shared { fill: #ffffff1f; stroke: #fff; stroke-width: 1.5; }

.unsplit { fill: var(--faint-ink); }
.flawed { fill: var(--ringing); opacity: 0.2; }

.halo, .splash { fill: none; transform-box: fill-box; transform-origin: center; }
.halo { stroke: var(--you); stroke-width: 2; animation: breathe 1.6s ease-in-out infinite; }
.splash { stroke: currentColor; stroke-width: 1.5; opacity: 0; animation: splash 0.7s ease-out; }

.struck { fill: currentColor; }
.tail { stroke: currentColor; stroke-width: 7; opacity: 0.5; }
.overhang { stroke: var(--ringing); stroke-width: 11; filter: drop-shadow(0 0 6px var(--ringing)); }
.stray { stroke: var(--ink); stroke-width: 2.5; }
.outside { opacity: 0.35; }

.timing { fill: var(--you); stroke: var(--night); stroke-width: 4; paint-order: stroke; font-size: 16px; }
.timing.off { fill: var(--ink); font-weight: 700; }

.gap { fill: var(--night); stroke: var(--ink); stroke-width: 1.5; stroke-dasharray: 3 4; }
.gap-label { fill: var(--ink); font-size: 10px; }

@keyframes breathe { 50% { scale: 0.86; opacity: 0.5; } }
@keyframes splash { from { opacity: 1; } to { scale: 4; } }

@media (hover: none) {
  .letter { display: none; }
}

@media (prefers-reduced-motion: reduce) {
  .halo, .splash { animation: none; }
}

@media (forced-colors: active) {
  .lane, .pulse { stroke: CanvasText; stroke-opacity: 0.2; }
  .gong, .now, .shared { stroke: CanvasText; stroke-opacity: 1; }
  .gong { stroke-width: 2.5; }
  .gong-label { fill: CanvasText; }
  .letter { fill: Canvas; }
  .shared { fill: none; }

  .past { fill: Canvas; opacity: 0.25; }
  .click, .now, .strand, .ties, .tail, .outside { opacity: 1; }
  .strand { stroke-width: 1.6; }
  .tail { stroke-width: 4; }
  .overhang { filter: none; }

  .outside .tail { stroke-dasharray: 1 8; }
  .outside .struck { fill: Canvas; stroke: currentColor; stroke-width: 2; }
  .flawed { fill-opacity: 0.1; stroke: var(--ringing); stroke-width: 2; stroke-dasharray: 8 5; opacity: 1; }
}
