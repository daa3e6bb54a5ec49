# Reviews

## 2027-01-09, after loops

I found three small bugs, and none in the music, the loops or the reports.

### What I tried

All of it was on the built page in Chromium, by mouse, keyboard and emulated touch. Nothing was
judged by ear.

- Every first and last pulse of each preset that can be split, in both parts, and the split or flag
  of 260 figures, a third of them presets and the rest random. They matched a model of my own.
- 221 trials, 186 of them in loops, across the nine speeds, with keys on the edges of "on time" and
  of the nearest pulse. Every report matched the model. 204 steady duets had the right tally and lit
  key. No loop changed a best, a pass, Your figures or the address.
- Choosing a loop by keyboard as Listen played, and playing and clearing one by touch. The report at
  nine sizes of window, with and without a loop and with up to ten columns. It never scrolled sideways.
- The sound of all five pairs at two rates, and their written pitches at all seventeen.
- Broken and extreme links, a site in a subfolder, two tabs, a hidden tab, full and blocked storage,
  six removals and their Undos, 300 figures of your own, and a processor slowed six times.

### Bugs, worst first

1. **Of two figures with the same notes, the wrong one is removed or changed.**
   - *Input:* In a new browser, press key 5 on pulse 6 in the grid. Open Braid, and press One pulse
     more. Open Stepping stones, and press key 5 on pulse 6 again. Your figures are now A, B, A.
     Press Remove on Your figure 3.
   - *Right:* A, B. That's the one whose button was pressed, and README.md says that a figure is
     kept until you remove it.
   - *Seen:* B, A. Figure 1 went, so both figures have new numbers, which are their only names.
     If you press key 1 on pulse 2 in place of Remove, the change goes to figure 1, which you never
     opened, and figure 3 stays as it was. No notes are lost either way.
2. **The page is too wide for a touch screen of 320 pixels.**
   - *Input:* Open it at 320 by 568, with touch.
   - *Right:* It fits, since the page is meant for windows from 320 wide.
   - *Seen:* It's 329 wide and scrolls sideways, and the Listen button's right end is cut off. That's
     so before any key is struck. At 360 it fits.
3. **"The trial was abandoned" outstays its time.**
   - *Input:* Start a trial, hide the tab for two seconds, and come back. Strike key 1, and wait.
   - *Right:* The notice goes after ten seconds. README.md says "for ten seconds or until you play
     on, whichever is later".
   - *Seen:* It was still there after 30 seconds, in place of the coach's advice. It went at the next
     key.

### For the owner to decide

These look deliberate, but could hurt a player.

- **Many loops that the ticket allows are refused,** because someone would get three strokes in a
  row where the ends meet. I too count 90 of the presets' 296. Braid and Four corners have no loop of
  four pulses at all, so Braid's 1 to 4 is refused. Every stroke of a preset is still in some loop of
  six pulses or fewer. README.md asks whether practice should be let off that rule.
- **With a slow speaker, playing by ear can't pass a trial, and the page doesn't say why.** Stepping
  stones, played evenly but 200 ms late, is 16 late notes at 120. At 150 it's 16 missed notes and 16
  wrong keys. Only README.md mentions the speaker.
- **A double click on Remove takes two figures,** since the next one moves under the pointer. Each
  has an Undo for ten seconds, but neither notice says which figure it was. Undoing removals oldest
  first brings the figures back in reverse order.
- **Shortening your own figure is saved at once.** Cut two pulses, open Braid, come back and lengthen
  it, and those pulses are rests. The page gives no warning.
- **A fast, faultless start to a duet gets a gap.** The low part of Stepping stones has none at 240
  pulses a minute, and one at 300 or 400.
- **A slip that takes two tries to put right leaves you a stroke ahead.** In that part, strike 1, 5,
  4 and 2 at 0, 1,000, 1,150 and 1,300 ms. That's two gaps, and the pace jumps from 120 to 331.
