@import "stet/look";

@palette { color: #e0a440; gray: warm }

:root {
  --you: #ffb84d;
  --partner: #4fd6c8;
  --ringing: #ff6b8b;
  --gold: #d8a848;
  --ink: #f3e9d8;
  --faint-ink: #b3a693;
  --night: #0c0f16;
  --line: #ffffff1c;
  --font-heading: "Iowan Old Style", "Palatino Linotype", Palatino, Georgia, serif;
  --radius: 10px;
}

body {
  background: radial-gradient(90rem 50rem at 50% 105%, #3a1c10, #15121a 55%, var(--night)) fixed;
  background-color: var(--night);
  color: var(--ink);
}

h1, h2, p { margin: 0; }

kbd {
  display: inline-block;
  min-width: 22px;
  padding: 0 5px;
  border: 1px solid #ffffff38;
  border-radius: 5px;
  background: #1d130c;
  color: var(--ink);
  font: 600 12px/20px var(--font-sans);
  text-align: center;
}

.stage {
  display: flex;
  flex-direction: column;
  width: 100%;
  max-width: 540px;
  height: 90svh;
  margin-inline: auto;
}

/* The river is cropped at its top. It must be no taller than its picture, or its lanes would leave their keys. */
.water { position: relative; flex: 1; }
