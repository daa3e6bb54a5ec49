# Reviews

## 2027-01-09, after loops

I found three small bugs, and none in the music, the loops or the reports.

### What I tried

All of it was on the built page in Chromium, by mouse, keyboard and emulated touch. Nothing was
judged by ear.

- Every first and last pulse of each preset that can be split, in both parts, and the split or flag
  of 260 figures, a third of them presets and the rest random. They matched a model of my own.
- 221 trials, 186 of them in loops, across the nine speeds, with keys on the edges of "on time" and
  of the nearest pulse. Every report matched the model. 204 steady duets had the right tally and lit
  key. No loop changed a best, a pass, Your figures or the address.
- Choosing a loop by keyboard as Listen played, and playing and clearing one by touch. The report at
  nine sizes of window, with and without a loop and with up to ten columns. It never scrolled sideways.
- The sound of all five pairs at two rates, and their written pitches at all seventeen.
- Broken and extreme links, a site in a subfolder, two tabs, a hidden tab, full and blocked storage,
  six removals and their Undos, 300 figures of your own, and a processor slowed six times.

### Bugs, worst first

1. **Of two figures with the same notes, the wrong one is removed or changed.**
   - *Input:* In a new browser, press key 5 on pulse 6 in the grid. Open Braid, and press One pulse
     more. Open Stepping stones, and press key 5 on pulse 6 again. Your figures are now A, B, A.
     Press Remove on Your figure 3.
   - *Right:* A, B. That's the one whose button was pressed, and README.md says that a figure is
     kept until you remove it.
   - *Seen:* B, A. Figure 1 went, so both figures have new numbers, which are their only names.
     If you press key 1 on pulse 2 in place of Remove, the change goes to figure 1, which you never
     opened, and figure 3 stays as it was. No notes are lost either way.
2. **The page is too wide for a touch screen of 320 pixels.**
   - *Input:* Open it at 320 by 568, with touch.
   - *Right:* It fits, since the page is meant for windows from 320 wide.
   - *Seen:* It's 329 wide and scrolls sideways, and the Listen button's right end is cut off. That's
     so before any key is struck. At 360 it fits.
3. **"The trial was abandoned" outstays its time.**
   - *Input:* Start a trial, hide the tab for two seconds, and come back. Strike key 1, and wait.
   - *Right:* The notice goes after ten seconds. README.md says "for ten seconds or until you play
     on, whichever is later".
   - *Seen:* It was still there after 30 seconds, in place of the coach's advice. It went at the next
     key.

### For the owner to decide

These look deliberate, but could hurt a player.

- **Many loops that the ticket allows are refused,** because someone would get three strokes in a
  row where the ends meet. I too count 90 of the presets' 296. Braid and Four corners have no loop of
  four pulses at all, so Braid's 1 to 4 is refused. Every stroke of a preset is still in some loop of
  six pulses or fewer. README.md asks whether practice should be let off that rule.
- **With a slow speaker, playing by ear can't pass a trial, and the page doesn't say why.** Stepping
  stones, played evenly but 200 ms late, is 16 late notes at 120. At 150 it's 16 missed notes and 16
  wrong keys. Only README.md mentions the speaker.
- **A double click on Remove takes two figures,** since the next one moves under the pointer. Each
  has an Undo for ten seconds, but neither notice says which figure it was. Undoing removals oldest
  first brings the figures back in reverse order.
- **Shortening your own figure is saved at once.** Cut two pulses, open Braid, come back and lengthen
  it, and those pulses are rests. The page gives no warning.
- **A fast, faultless start to a duet gets a gap.** The low part of Stepping stones has none at 240
  pulses a minute, and one at 300 or 400.
- **A slip that takes two tries to put right leaves you a stroke ahead.** In that part, strike 1, 5,
  4 and 2 at 0, 1,000, 1,150 and 1,300 ms. That's two gaps, and the pace jumps from 120 to 331.

## 2027-01-09, a second look

I looked where the review above didn't, and found two more bugs. One loses notes. The code hasn't
changed since that review, and its findings aren't repeated here.

### What I tried

All of it was on the built page in Chromium. Touch and high contrast were emulated, and nothing was
judged by ear.

- 175 untidy duets, in both parts of presets and random figures, with and without help. They had
  wrong keys, corrections, keys at once, dropped notes, breaks and late stops, some on the edges of
  45 and 700 ms. After each of their 13,337 presses, the tally, the lit key and the ringing keys
  matched a model of my own. So did every "best".
- 10,000 random presses, waits and hold-ups, across all of the controls. Nothing panicked, and no
  edit lost any other of Your figures.
- Leaving and coming Back, also after another tab had saved. Damaged saves, the old version's save,
  Copy a link, the keys after the focused button has gone, two thumbs at once, and double presses on
  Start a trial and the report's buttons.
- The real sound at four sample rates, from 16,000 to 96,000. Key 3's bars were in tune, and all five
  keys at once didn't clip. On the real clock, 125 strokes of Listen at 750 were each within 10 ms of
  the right distance from the last. If the synthesizer doesn't load, the page says there's no sound.
- Eight hours of Listen at 750, on a hurried clock. The page stayed under 5 MB of script memory, and
  the river was ragged by the end but readable.

### Bugs, worst first

1. **Pressing the name of the figure that's already open loses the pulses that you cut off.**
   - *Input:* In a new browser, open Long river and press key 5 on pulse 1 in the grid. Press One
     pulse fewer twice. Press Your figure 1, which is the one on show. Press One pulse more twice.
   - *Right:* Pulses 15 and 16 come back as keys 4 and 3. README.md says that they do "until you open
     another figure or leave", and this is the same figure.
   - *Seen:* Both are rests, and the figure is saved that way, as `15-2-4-1-2-4-2-3-5-3-2-5-4-2-0-0`.
     There's no warning and no Undo.
2. **In high contrast, the keys aren't drawn and none is lit.**
   - *Input:* Open the page with forced colors, as a Windows contrast theme gives, in dark or light.
     Strike key 1.
   - *Right:* Key 2 stands out, since the coach says "Strike the lit key".
   - *Seen:* The bars and the pads have gone, leaving five numerals, the pitches and five hands. Key
     2 looks just like the others, so only the river shows what's next. The chosen figure's name
     can't be read either: it's black on near black, or white on near white.

### For the owner to decide

These look deliberate, but could hurt a player.

- **One dropped note can spoil the rest of a duet, in the figure that the page opens with.** In the
  low part of Stepping stones, strike 1, 2, 3, 3 over and over, 1,000 ms apart, but leave out the 3
  at 6,000. Your next 3 is taken for it, as README.md says, and you stay a stroke out. Of the next
  three faultless rounds, 9 strokes in 12 count as wrong, with 6 gaps. Leaving out the other 3 costs
  just two gaps. This is much like the fault that the ticket about slips called its worst.
- **Editing your figure by way of a preset renumbers Your figures.** In a new browser, press key 5 on
  pulse 6. Open Braid and press One pulse more. Open Your figure 1, and move that note to key 1 by
  taking it out first. For a moment it's Stepping stones, so it leaves the list, and it comes back as
  Your figure 2. README.md says only that a figure is kept until you remove it.
- **A round can be your "best" though its last key is left ringing.** In the low part of Stepping
  stones, strike 1, 2, 3, 3, 1, each 1,000 ms after the last, and stop only the first 1 and the 2. The
  list says "best 120", while the tally ends with a clean run of 0 and one key left ringing.
- **A friend's figure isn't kept unless you change it.** Open a link to one, and press Braid. It's
  not in Your figures, and there's no step Back to it, so you need the link again.
- **The letters on the keys are wrong on some keyboards, and the page doesn't say so.** On Dvorak,
  "Strike key 1 H" is the first instruction, and H strikes key 2. Only README.md says that the letters
  are places on a US keyboard.
- **Scrolling on a phone can change a slider.** At 390 by 800, a swipe down that began on the trial's
  slider scrolled the page, and also took the speed from 120 to 500. One on the shimmer's took it
  from 6.0 to 7.5.
