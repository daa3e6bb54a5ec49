ul { display: grid; grid-template-columns: 1fr 1fr; gap: 6px 10px; margin: 10px 0; padding: 0; list-style: none; }
li { display: flex; gap: 8px; align-items: center; font-size: 13px; }

.dot { flex: none; }
.dot-missed::before { border: 1.5px dashed var(--ink); }
.dot-unstopped::before { border-radius: 7px; background: var(--ringing); scale: 0.5 1.1; }
.dot-wrong::before { content: "✕"; font-size: 15px; line-height: 15px; text-align: center; }
