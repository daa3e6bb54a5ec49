# Shimmering Bronze Pairs

A web page on which you play half of a fast, interlocking melody, as gamelan players do in Bali. The
page splits a figure into two parts, plays one of them, and follows your pace. Its five keys are
invented, and each is a pair of bars that are tuned slightly apart. It synthesizes all of its sound.

    stet run --watch    # serves it at http://127.0.0.1:8080
    stet release        # writes the site to site/dist

It's written in Stet, whose pages are experimental, and has been tried only in Chromium. Its sound
needs https or localhost.

## Playing

- **Strike** with `H` `J` `K` `L` `;`, and **stop** the key before with `A` `S` `D` `F` `G`. Those
  are places on a US keyboard. You can also press the bars, and the pads under them.
- Your notes are the amber current and your partner's are the turquoise one. They flow down to a
  line, under which you see gaps, wrong keys, and keys that were left ringing.
- **Listen** plays both parts. **Stop my keys for me** does your damping while you learn a part.
- Change any note in the grid to make your own figure, of 4 to 16 pulses. The address names the
  figure, so you can send it to a friend.
- The browser remembers the shimmer, the help, your figure, and your fastest clean round of each
  preset without help.

## The rules

These are **proved**, for every figure and every rate that the page allows:

- Together the two parts have every note of the figure, and no other (`parts.stet`).
- Neither part has more than two strokes in a row without a rest, even where the figure comes round.
- The splitter refuses a figure only if there's no such split at all (`splitter.stet`).
- The two bars of every pair, and of the gong, are tuned apart by exactly the chosen rate, and no
  pair comes near its neighbor (`tuning.stet`).
- Counting on by itself, your partner takes one pulse at a time and never passes a stroke of yours.
  The step that adjusts the pace moves it toward the one that was measured, and never beyond
  (`follower.stet`).

These are **only tested**:

- That the page draws and cues the parts that were found, and shows the flag for a refused figure.
- That the reason given for a flag is true, on every rhythm of four to six pulses.
- That the sound really swells at the chosen rate. Tests count the swells in the synthesizer's
  samples, and test/sound.mjs hears both bars of a key in the built page. Nobody has judged the
  sound by ear.
- That nothing panics. The proofs cover only the calls that return.
- Measuring your pace, gaps, keys left ringing, records, saving, links and the layout.

To check them all, run `stet prove --thorough` and `stet test --thorough --scripts`.

## What the brief left open

- **What can't be split.** Single notes can always be shared out, so a pulse may have several keys,
  and each player has one mallet. Both parts repeat with the figure, so a figure is flagged even if
  the players could manage it by swapping parts each time round.
- **Which split.** The low part keeps to the low keys where it can, and a key in the very middle is
  shared. That's a preference, and never a reason to flag a figure.
- **Following.** Your partner starts at your first right key, and waits at each of your strokes.
  After that, a wrong key takes its pulse and leaves a gap, unless your partner has that note too.
  If you come in early, the notes that you hurried past are gaps.
- **Left ringing.** A key counts as left ringing if it still sounds 0.7 seconds after you strike
  another, or when you strike again after that.
- **Overtones** are as far apart as the pitches, so the whole sound has one shimmer. A real pair's
  would beat faster.

## The code

It's all in site/src, with each file's tests and styles beside it.

| | |
|-|-|
| The rules, which have no vars or views | tuning, figure, parts, splitter, flaws, library, follower, trail, duet, cues, synth, currents, hands |
| The state | session, saved, composing, speaker, clock |
| The views | app, instrument, river, coach, transport, chooser, editor, playing, tuner, legend |

The page uses Stet's look, icons, toasts, tooltips and list_keys. It leaves out widgets/shortcuts,
which binds commands to characters, since an instrument needs its keys by their place. The grid of
notes is just toggles, with nothing to sort or filter, so it isn't an extra/data_table.

Page tests hear the page through a fake speaker, in listening.tests. The real one doesn't start in a
page test or under `stet profile`, so test/sound.mjs drives Chromium itself.
