# Shimmering Bronze Pairs

A web page on which you play half of a fast, interlocking melody, as gamelan players do in Bali. The
page splits a figure into two parts, plays one of them, and follows your pace. Its five keys are
invented, and each is a pair of bars that are tuned slightly apart. It synthesizes all of its sound.

    stet run --watch    # serves it at http://127.0.0.1:8080
    stet release        # writes the site to site/dist

It's written in Stet, whose pages are experimental, and has been tried only in Chromium. Its sound
needs https or localhost.

## Playing

- **Strike** with `H` `J` `K` `L` `;`, and **stop** the key before with `A` `S` `D` `F` `G`. Those
  are places on a US keyboard. You can also press the bars, and the pads under them.
- Your notes are the amber current and your partner's are the turquoise one. They flow down to a
  line, under which you see gaps, wrong keys, and keys that were left ringing.
- **Listen** plays both parts. **Stop my keys for me** does your damping while you learn a part.
- **Start a trial** has your partner hold the pace, and tells you how you kept it. See below.
- **Loop** a few pulses to practise just those. See below.
- Change any note in the grid to make your own figure, of 4 to 16 pulses. It's kept under **Your
  figures** until you remove it. Undo returns it to its place, or to the end if the list is now too
  short for that. The address names the figure, so you can send it to a friend.
  Pulses that you cut off come back as you lengthen it, until you open another figure or leave.
  Pressing the name of the figure on show keeps them, though it starts over and clears a loop.
- Each of your figures is its own, whatever its notes. Remove takes the one whose button you pressed.
  An edit changes the one that you opened or just made, and only that one shows as chosen. If it's no
  longer in the list, an edit makes a new figure at the end.
  - A link or a reload gives only notes, so it opens your first figure that has them.
  - A figure that you edit into a preset, or into silence, leaves Your figures. If you edit on, it
    comes back at the end.
  - If another tab has changed the figure that you have open, yours counts as no longer in the list.
    So an edit makes a new figure, and neither tab's notes are lost.
- **In high contrast,** the page is drawn in your theme's colors. The lit key's bars are filled in,
  and a ringing key's have caps. The pad to stop is filled in, and gains a ring once its key is left
  ringing. The grid outlines the pulse that's playing, and dashes those that can't be split.
- The browser remembers the shimmer, the help, your figures, and your fastest clean round of each
  preset without help. Switching the help, in any tab, starts the duet over. Two tabs that save
  within milliseconds of each other may lose one save.
- A "best" is set at the stroke that begins the next round, before you've had to stop the round's
  last key.
- A friend's figure isn't kept unless you change it. Once you open another, you need the link again.
- A double click on Remove takes two figures, since the next one moves under the pointer. Each has
  its own Undo, but neither says which figure it's for. Undo the newest first to get your order back.
- On a touch screen, a swipe that begins on a slider can move it as well as scroll the page.

These must always hold:

- Changing or removing one of your figures never changes or removes another, even one with the same
  notes.
- Until you open another figure or leave, lengthening brings back every pulse that you cut off.
- Figures that an earlier version saved still open, with the same numbers.

## Trials

In a trial your partner holds the pace for four rounds, and then you get a report.

- **Starting.** Choose one of Listen's nine speeds, and press **Start a trial**. That choice is
  separate from Listen's, starts at 120 and is remembered. There's no trial of a flagged figure, or
  of a part with no strokes. Four clicks count you in, two pulses apart, from a second after you
  press. The figure begins two pulses after the last. Your partner never waits or follows, and a
  gong, alone, ends the trial where a fifth round would begin. Pressing it again starts afresh.
- **Playing.** Each key sounds at once, and belongs to the nearest pulse, or the later if it's just
  halfway. Nothing is taken for a correction or a dropped note.
  - Your part's key there plays that note, once. It's **on time** within a quarter of a pulse,
    inclusive, and otherwise **early** or **late**. The river says which.
  - Any other is a **wrong key**. It ends your clean run, but you can still play the note.
  - A note that's unplayed when its pulse is no longer the nearest is **missed**. That ends your
    clean run, and is a gap unless your partner has that note too.
  - A key whose pulse is outside the four rounds counts for nothing. It's never left ringing, and
    doesn't change whether another key is.
  - The lit key is that of your first note that's neither played nor missed. Damping and the help
    work as in a duet, and keys less than 45 ms after the first of them are one stroke for damping.
    If two of those play notes, the later may ring on. The tally starts afresh, and stops at the
    closing gong.
- **The report** counts your notes, in all and for each of your pulses, and your wrong keys and keys
  left ringing. Unless every note was on time, it names your weakest pulse, which is the first with
  the fewest on time. A **pass** has no missed note, wrong key or key left ringing, and at least
  three quarters of your notes on time. The report gives each reason for not passing.
  - It offers another trial at its speed, and after a pass, one at the next. Either becomes your
    chosen speed.
  - It takes the river's place, and the keys still sound under it. Closing it starts the duet over.
    Whatever else starts the duet over closes it too, but choosing a speed doesn't.
- **Progress.** The browser remembers your fastest pass without help, for each part of each preset.
  The list shows it as "passed", for the part that you've chosen. Trials never change your "best".
- **Giving up.** Stop, Start over, Listen, or changing the figure, your part, the trial's speed or
  the help abandons a trial, with no report and no pass. The last two do so from any tab. So does a
  hold-up that makes a pulse over 100 ms late, even a silent one or one of the count-in, and the
  page says why, for ten seconds or until you play on, whichever is later. Striking any key is
  playing on. Hiding the tab is such a hold-up. Changing the shimmer abandons nothing, and sounds no
  sample note in a trial.
- **A slow speaker makes you seem late.** Your keys are timed by the page's clock, with no allowance
  for how long the sound takes to reach you. If you play by ear, all of that delay counts as
  lateness. A wireless speaker can take 200 ms, and on time is within 125 ms at 120, and 20 at 750.

These must always hold:

- In a trial, nothing that you strike or damp changes what your partner plays, or when.
- A report counts each note of your four rounds exactly once: on time, early, late or missed.
- Only a finished pass without help changes your fastest pass, and never lowers it.

## Loops

Under the grid, choose a first and a last pulse by their numbers, and press **Loop**.

- **Which loops you can have.** A loop has at least four pulses and a stroke of yours, and doesn't
  run past the figure's end. A flagged figure has none. The page says why as you choose, and any
  loop or trial that you had goes on. The whole figure is the same as no loop.
- **A loop is refused if it would give either of you three strokes in a row,** where its first pulse
  follows its last. The page names those pulses. The brief allows no more than two, and handing a
  note to the other player would change your part. Practice isn't let off that rule, though it
  rules out 90 of the presets' 296 stretches of four pulses or more.
- **Playing.** You and your partner keep the strokes that you have in the whole figure. The first
  pulse follows the last, and has the gong. Listen, the duet and trials all go round the loop, with
  the river and the lit key, and each time round is a round.
- **What you see.** The grid shows the whole figure with the loop marked, and it and the report keep
  the whole figure's pulse numbers. A button above the river names the loop, and clears it.
- **Ending it.** Choosing or clearing a loop starts over, and abandons any trial. Listen plays on.
  Opening a figure, even the same one, changing it, taking the other part or reloading clears the
  loop, and nothing else does. Links name just the whole figure.

These must always hold:

- In a loop, every note is played by whoever has it in the whole figure.
- A loop never changes the figure or Your figures, and playing one never changes a "best" or a
  fastest pass. That's so even if its notes are just those of a preset.

## The rules

These are **proved**, for every figure, part, pace and rate that the page allows. A *cue* is the
page's order to the speaker to make a sound at a given time.

**The two parts** (`parts.stet`, `splitter.stet`)

- Together they have every note of the figure, and no other.
- Neither has more than two strokes in a row without a rest, even where the figure or a loop comes
  round.
- Every figure is either split or refused, and it's refused only if there's no such split at all.

**Listen and the duet** (`duet.stet`, `follower.stet`, `score.stet`)

- Each pulse that the page plays without you is cued once, in order, with just the figure's notes
  and the gong at the top. They keep the pace, unless the page was held up.
- Listen plays both parts. In a duet, your partner plays every pulse that's due, and waits at each
  stroke of yours.
- Your key is cued the moment that you strike it. If it falls on a pulse, your partner's note there
  is cued with it, and no other key.
- Your stroke falls on the pulse that "Following" says, below. It never takes the music back, or
  falls on one of your rests. So your partner never plays a pulse twice.
- A correction never moves the music on, changes the pace or adds a gap. It leaves the slip's gap,
  and your clean run at 0.
- If a pulse's right key comes less than 45 ms after a wrong key took it, that note is no gap, and
  comes off the tally. Every other gap stays.
- Your first two strokes set the pace, later ones move it toward yours and never beyond, and a break
  leaves it alone. No pace from 60 to 1,500 ms a pulse is taken for a break.

**Trials** (`pacer.stet`, `trial.stet`, `report.stet`, `passes.stet`)

- The clicks, the gongs and your partner's strokes are each cued once, for just their time. Nothing
  that you strike or damp changes them.
- Your partner gives up exactly when a pulse is over 100 ms late, and that trial never finishes.
- Your keys and notes are judged as "Trials" says: wrong, on time, early, late or missed. The key to
  be lit is the one that it says too. A note is never judged again, and the tally stops at the
  closing gong.
- Only a finished trial has a report. It has each note of your four rounds exactly once, under its
  own pulse, and its totals lose none. That each total is under the right heading is only tested,
  and so is finding the keys that were left ringing.
- The weakest pulse, the reasons and the pass follow from the report's counts, as "Trials" says.
- Only a finished pass without help changes a fastest pass, just for that preset and part, and never
  to a lower one. Telling which preset it is, and its speed, is only tested.

**Loops** (`loops.stet`, `duet.stet`, `session.stet`, `library.stet`)

- A loop is refused just when "Loops" says so. Choosing the whole figure is no loop.
- A loop has just the pulses from its first to its last, and every note stays with whoever has it in
  the whole figure.
- The rules for Listen, the duet and trials hold in a loop too, and a report keeps the whole figure's
  pulse numbers.
- Making a loop, playing it and starting it over leave the figure and its parts alone. That clearing
  it does too is only tested.
- Choosing or clearing a loop saves nothing, and its trial changes no fastest pass. That playing one
  sets no "best" is only tested.

**The sound** (`tuning.stet`, `synth.stet`, `cues.stet`)

- The two bars of every pair, and of the gong, are tuned apart by exactly the chosen rate, and no
  pair comes near its neighbor. The synthesizer takes its pitches from the latest rate that it has
  been given, even for a key that's ringing.
- If the sound is delayed, a stroke, a gong or a click may be dropped as too late, but never a stop.

**Your figures** (`shelf.stet`)

- Each has an id that no other has. Changing or removing one does so in its own place, and leaves all
  of the others as they were, in order, even those with the same notes. A change to one that isn't in
  the list goes at the end. That the page names the one that you meant is only tested.
- Removing one and putting it straight back gives the same list.

The proofs stop at the cues, the pitches, the report and what's to be saved. They don't cover what
the controls pass on, what's drawn or what's heard. Except for splitting a figure, they don't rule
out a panic or a hang. These are **only tested**:

- That the page passes the duet or the trial your keys and the time, and its cues and the rate to
  the speaker. That it draws the parts that were found, and shows the flag for a refused figure.
- That the page tells a trial whether you have help, abandons it when it should, and shows its
  clicks, timings, report and pass. That a trial and its report come into sight, at four sizes of
  window. In the smallest windows, the report scrolls.
- That a loop's ends are the pulses that you chose in the menus, which reason is given for refusing
  one, and which of the page's controls keep or clear one. That a trial is of the loop that's on,
  and what the grid, the river and the report show of it.
- In a trial, the clean run, the gaps and the help, and that keys outside the four rounds change no
  report. Reports and gaps are compared with a plain model, on generated playing of the presets
  and their loops.
- That the real speaker plays those cues. test/sound.mjs records the built page, and hears both
  players, the gong, the clicks, the stops, a new rate on a ringing key, and a cue that waits for
  its time. It also holds the sound, as a phone call does, and hears no stale stroke afterward. It
  measures how loud the room's echo is, and nothing else about it.
- That the sound really swells at the chosen rate. Tests count the swells in the samples of both
  players' keys and of the gong, at three rates, and after a new rate is chosen.
- That your partner stops each key at the next one, and not before.
- That once your partner has your steady pace, the whole figure is heard on time, on generated
  figures and paces. How far each stroke moves the pace.
- That every note that has gone by was struck or is a gap. The steps that mark and fill gaps are
  each proved to touch just the right notes, but that they add up is tested.
- That you go on after a correction just as you would without it. Which keys are marked as wrong,
  and which of two keys at once has to be stopped.
- That the reason given for a flag is true, on every rhythm of four to six pulses and on generated
  longer ones.
- That a duet's keys, tally, coach, next two pulses and any loop's button are in sight, at 61 sizes
  of window from 320 by 320 up, with touch and without, and with phones held both ways. The smallest
  have no room for what was played. That the page never scrolls sideways at those sizes.
- That the page can be made out in high contrast, dark and light, as Chromium emulates them. Each
  kind of mark and state in a duet, a trial, a report and a flagged figure has some part with a
  contrast of 3 to 1. That leaves out the river's faint ruling and its top, which fades as usual.
- That a figure reads back as it was written, which Your figures relies on.
- Which of your figures is open and shows as chosen. Drawn sessions in two tabs are compared with a
  plain model. That older saves open with the same numbers, and that cut pulses come back.
- Keys left ringing, records, saving, the Undo button, sketches, links, and that nothing else
  panics.

Nobody has judged the sound by ear.

To check them all, run `stet prove --thorough` and `stet test --thorough --scripts`. After a change
to how the page looks, also run `stet build && SITE=site/tmp/site slow/contrast.mjs`.

## What the brief left open

- **What can't be split.** Single notes can always be shared out, so a pulse may have several keys,
  and each player has one mallet. The players don't swap parts, and both parts repeat with the
  figure. So `14-2-2-2` is flagged, though it could be played by swapping each time round.
- **Which split.** The low part keeps to the low keys where it can, and a key in the very middle is
  shared. That's a preference, and never a reason to flag a figure.
- **Following.** Outside a trial, your partner starts at your first right key, and waits at each of
  your strokes. After that, a wrong key takes its pulse and leaves a gap, unless your partner has
  that note too. If you come in early, the notes that you hurried past are gaps.
  - **There's no count-in.** Your partner can't know your pace until your second stroke, so a fast
    start can lose notes of theirs. Those are real gaps.
  - **Two keys at once are one stroke.** A key that comes less than 45 ms after your stroke sounds,
    and ends your clean run, but takes no pulse. The right key for that pulse shows as played, and
    is no gap, whichever came first. The wrong one is still marked. It's the first key that decides
    which pulse that is, so the rule for a dropped note looks only at that one.
  - **A dropped note is passed over.** If you strike the key of your stroke after next, within half
    a pulse of its time, your partner joins you there and the notes between are gaps. If your next
    stroke has that key too, it counts as that one, since a player who hesitates and then strikes
    the lit key must never lose by it. So if you drop the first of two strokes on one key and play
    on, you can stay a stroke out until you go by the lit key.
  - **A slip can be corrected.** If a wrong key has taken a pulse, and your following stroke is the
    key that you missed, that's a correction, however late it comes. It sounds, takes no pulse,
    leaves the pace alone and isn't marked as wrong. The slip keeps its mark and any gap, and your
    clean run stays at 0. For damping, it's a stroke like any other. A slip has one at most.
    - The rule for a dropped note comes first.
    - If your next stroke has that key too, it's a correction only before halfway from the slip to
      when that stroke is due, at your partner's pace.
    - A key that comes less than 45 ms after a correction takes no pulse either, unless you're
      carrying on. That's your next stroke's key from halfway on, or the rule for a dropped note.
    - **This is a guess at what you meant,** from just the key and its time. If you meant that key
      for your next stroke, your partner still waits for that stroke. A correction that's taken for
      your next stroke or a dropped note, or follows a second wrong stroke, still puts you ahead.
  - **The pace** opens at 500 ms a pulse, and stays between 60 and 1,500. Your first two strokes set
    it. Each later one pulls it half of the way to yours, but slows it by a quarter at most.
  - **A break doesn't change the pace.** That's a stroke which is over three seconds later than your
    partner expected, and too late for even the slowest pace.
- **Being held up.** If a pulse is over 100 ms late outside a trial, your partner goes on from there
  without catching up. A stroke that has waited 400 ms for the speaker isn't played.
- **Left ringing.** A key counts as left ringing if it still sounds 0.7 seconds after you strike
  another, or when you strike again after that. In a duet, two keys at once are one stroke here too,
  at the time of the first. The right one may ring on, or the last if both are wrong. The other and
  the key before have the usual time, and they're the ones that the help stops.
- **Sample notes,** from the grid and the shimmer's slider, are no part of the duet. They're left to
  die away, and don't show as ringing.
- **Overtones** are as far apart as the pitches, so the whole sound has one shimmer. A real pair's
  would beat faster.

## The code

It's all in site/src, with each file's tests and styles beside it.

| | |
|-|-|
| The rules, which have no vars or views | tuning, figure, parts, splitter, loops, flaws, library, shelf, follower, trail, duet, speeds, pacer, trial, report, passes, score, cues, synth, currents, hands |
| The state | session, saved, composing, speaker, clock |
| The views | app, instrument, river, coach, transport, chooser, editor, looper, playing, starter, report_card, tuner, legend |

The page uses Stet's look, icons, toasts, tooltips and list_keys. The report's four fixed rows are a
plain table, since extra/data_table would add 26 KB with nothing to sort. It leaves out widgets/shortcuts, which binds commands to characters, since an instrument
needs its keys by their place. The grid of notes is just toggles, with nothing to sort or filter, so
it isn't a data table. The report isn't a widgets/dialog, which would silence the keys and put its
buttons under a finger that's still playing. A hold-up isn't told in a toast, which covers a phone's
pads. A loop's ends are two plain menus, and not a widgets/range_slider, since they're chosen by
number, and a slider's sixteen stops are too close for a finger.

Page tests hear the page through a fake speaker, in listening.tests. The real one doesn't start in a
page test or under `stet profile`, so test/sound.mjs drives Chromium itself, with the page's clock
stopped. So do the two contrast.mjs, since a page test can't force colors. They need chromium on
PATH, or CHROME_PATH.
