@import "stet/look";

@palette { color: #e0a440; gray: warm }

:root {
  --you: #ffb84d;
  --partner: #4fd6c8;
  --shared: linear-gradient(90deg, var(--you) 50%, var(--partner) 50%);
  --ringing: #ff6b8b;
  --gold: #d8a848;
  --ink: #f3e9d8;
  --faint-ink: #b3a693;
  --night: #0c0f16;
  --line: #ffffff1c;
  --font-heading: "Iowan Old Style", "Palatino Linotype", Palatino, Georgia, serif;
  --radius: 10px;
}

/* In high contrast, the browser takes away backgrounds and shadows, so each sheet redraws its own
   marks in the theme's colors. The three hues that mean something lean toward the color of text,
   which makes them plain on either ground. */
@media (forced-colors: active) {
  :root {
    --you: color-mix(in srgb, #f08c00 65%, CanvasText);
    --partner: color-mix(in srgb, #00a89a 65%, CanvasText);
    --ringing: color-mix(in srgb, #ff2d60 70%, CanvasText);
    --gold: CanvasText;
    --ink: CanvasText;
    --faint-ink: CanvasText;
    --night: Canvas;
  }

  :focus-visible { outline-color: CanvasText; }
}

html, body { background: var(--night); }

h1, h2, p { margin: 0; }

h2 {
  color: var(--gold);
  font: 600 12px/1.4 var(--font-sans);
  letter-spacing: 0.12em;
  text-transform: uppercase;
}

kbd {
  display: inline-block;
  min-width: 22px;
  padding: 0 5px;
  border: 1px solid #ffffff38;
  border-radius: 5px;
  background: #1d130c;
  color: var(--ink);
  font: 600 12px/20px var(--font-sans);
  text-align: center;
}

.small-print { color: var(--faint-ink); font-size: 13px; line-height: 1.4; }

/* A heading, with what its section is set to at the other end. */
.heading-row { display: flex; align-items: baseline; justify-content: space-between; }

/* The dot for a note, in the grid and the legend. */
.dot::before { content: ""; display: block; box-sizing: border-box; width: 15px; height: 15px; border-radius: 50%; }
.dot-you::before { background: var(--you); }
.dot-partner::before { border: 4px solid var(--partner); }
.dot-shared::before { background: var(--shared); box-shadow: 0 0 0 1.5px #fff; }

@media (forced-colors: active) {
  .dot { forced-color-adjust: none; }
  .dot-shared::before { box-shadow: 0 0 0 1px Canvas, 0 0 0 2.5px CanvasText; }
}

main {
  display: grid;
  grid-template:
    "title stage settings" auto
    "figures stage settings" 1fr / minmax(230px, 310px) minmax(420px, min(600px, 66svh)) minmax(280px, 340px);
  gap: 20px clamp(20px, 2.6vw, 56px);
  align-content: start;
  justify-content: center;
  min-height: 100svh;
  padding: 20px 24px;
  background: radial-gradient(60rem 38rem at 50% 100svh, #43200f, #17131a 60%, var(--night));
  color: var(--ink);
}

.title { grid-area: title; }
.title h1 { font-size: 34px; font-weight: 400; line-height: 1.05; }
.title h1 span { display: block; color: var(--gold); }
.title p { margin-top: 10px; color: var(--faint-ink); font-size: 14px; }

.title .no-sound { color: var(--ringing); }

.stage {
  grid-area: stage;
  position: sticky;
  top: 20px;
  display: flex;
  flex-direction: column;
  height: clamp(520px, 100svh - 40px, 1000px);
  scroll-margin: 8px;
}

.settings { grid-area: settings; display: grid; gap: 22px; align-content: start; font-size: 14px; }

.water { position: relative; flex: 1; container-type: size; overflow: clip; }

@media (max-width: 1060px) {
  main {
    grid-template:
      "stage title" auto
      "stage figures" auto
      "stage settings" 1fr / minmax(400px, min(540px, 66svh)) minmax(280px, 340px);
  }
}

@media (max-width: 760px) {
  main { grid-template: "title" "stage" "figures" "settings" / minmax(0, 540px); gap: 10px; padding: 12px 12px 32px; }
  .title h1 { font-size: 24px; }
  .title h1 span { display: inline; }
  .title p { margin-top: 4px; font-size: 13px; line-height: 1.35; }
  .stage { position: static; height: clamp(470px, 100svh - 124px, 780px); margin-bottom: 20px; }
}

/* A short screen has room only for the stage, so the rest goes under it. */
@media (max-height: 559px),
  (max-width: 760px) and (max-height: 620px),
  (max-width: 760px) and (max-height: 760px) and (min-aspect-ratio: 2/3) {
  main {
    grid-template: "stage" "title" "figures" "settings" / minmax(0, clamp(min(400px, 95svh), 80svh, 540px));
    padding: 8px 12px 32px;
  }
  .stage { position: static; height: max(260px, 100svh - 16px); }
}

/* On a phone held sideways, the tally and the coach stand beside the river. */
@media (max-height: 559px) and (min-width: 540px), (max-height: 420px) and (min-width: 440px) {
  main { grid-template-columns: minmax(0, 820px); }
  .stage {
    display: grid;
    grid-template:
      "transport water" auto
      "sign water" auto
      "coach water" minmax(0, 1fr)
      "coach keys" auto / minmax(clamp(140px, 50vw - 80px, 190px), 1fr) minmax(0, 108svh);
    column-gap: 16px;
  }
  .stage > .transport { grid-area: transport; }
  .stage > .loop-sign { grid-area: sign; }
  .stage > .coach { grid-area: coach; }
  .stage > .water, .stage > .report { grid-area: water; }
  .stage > .instrument { grid-area: keys; }
}
