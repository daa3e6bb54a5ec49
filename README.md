# Shimmering Bronze Pairs

This is a web page on which you learn to play half of a fast, interlocking melody, as gamelan
players do in Bali. The melody is a *figure*: a short row of even *pulses* that goes round and
round. The page splits it into two parts, gives you one, and plays the other as your *partner*, who
follows your pace. You strike a key with one hand, and stop the key before it with the other.

The five keys are invented. Each is a pair of bars that are tuned slightly apart, so that they
shimmer, and the page synthesizes all of their sound.

## Play your first round

The page is written in Stet. Run this in the project's folder, and open http://127.0.0.1:8080.

    stet run --watch

It opens on the figure Stepping stones, and you have the low part. Your notes are the amber current
and your partner's are the turquoise one. They flow down this *river* to a line above the keys. Key
1 is lit, and the coach above the river says "Strike key 1 H to begin."

Your right hand strikes keys 1 to 5 with `H` `J` `K` `L` `;`, and your left hand stops them with `A`
`S` `D` `F` `G`. You can also press the bars, and the pads under them. Play these five strokes, one
a second, and make each stop just after its stroke.

| Strike | Then stop | What happens |
|-|-|-|
| `H` | | The gong sounds, your partner answers, and key 2 lights up. |
| `J` | `A` | Your partner takes up your pace, which the tally shows as about 120. Key 3 lights up. |
| `K` | `S` | You and your partner share this note. Key 3 stays lit. |
| `K` | | It's the same key, so there's nothing to stop. Key 1 lights up. |
| `H` | `D` | The gong sounds again, and the coach says "That's a clean round." |

The tally now shows a clean run of 5, with no gaps and nothing left ringing. In the list of figures,
Stepping stones says "best 120", or as near to that as you played. If you slip, the river marks the
gap, the wrong key or the key left ringing under its line, and **Start over** gives you another try.

From there, you can press **Listen** to hear both parts, or switch on **Stop my keys for me** while
you learn one. You can **Loop** a few pulses to practise them, **Start a trial** to see how well you
keep a steady pace, or change any note in the grid to make a figure of your own.

## What is proved, and what is only tested

A proof covers every figure, part, pace and rate that the page allows. The proofs are about the
page's rules, and stop at the pitches, the report, what's to be saved, and the *cues*, which are the
page's orders to the speaker to make a sound at a given time. What the controls pass on, what's
drawn and what's heard are only tested. Nobody has judged the sound by ear.

### What must always hold

No change to the page may break these. They are proved, except for what each says is tested.

- Together, the two parts have every note of the figure, and no other.
- Neither part has more than two strokes in a row without a rest, even where the figure or a loop
  comes round. A figure is flagged just when it can't be split that way.
- The two bars of every pair, and of the gong, are tuned apart by exactly the chosen rate.
- In a trial, nothing that you strike or stop changes what your partner plays, or when.
- A report counts each note of your four rounds exactly once, under its own pulse, as on time,
  early, late or missed. That each total is under the right heading is only tested.
- Only a finished pass without help changes your fastest pass, just for that preset and part, and it
  never lowers it. Telling which preset it is, and its speed, is only tested.
- In a loop, every note is played by whoever has it in the whole figure.
- A loop never changes the figure or Your figures, and playing one never changes a best or a fastest
  pass, even if its notes are just those of a preset. That clearing one leaves the figure alone, and
  that playing one leaves Your figures and your bests alone, are only tested.
- Changing or removing one of your figures leaves the others as they were and in order, even those
  with the same notes. That the page picks the one that you meant is only tested.
- Until you open another figure or leave, lengthening a figure brings back every pulse that you cut
  off. This is only tested.
- Figures that an earlier version saved still open, with the same numbers. This is only tested.

### What else is proved

- **The music.** In Listen, a duet, a trial or a loop, each pulse that the page plays without you is
  cued once, with just its own notes, gong or click. They come in order, and at the pace unless the
  page was held up. Your key is cued as you strike it, and in a duet so is any note of your
  partner's on the pulse that it takes.
- **Following.** Your partner waits at each of your strokes, and never plays a pulse twice. The
  pulse that a key takes, what a correction leaves alone, and the gap that a right key fills are as
  the rules below say. Your first two strokes set the pace, later ones move it toward yours and
  never beyond, and a break leaves it alone.
- **Trials.** Each key is wrong or not, and each note on time, early, late or missed, as the rules
  say. The key to be lit follows them too, as do the weakest pulse, the reasons and the pass, given
  the report's counts. No note is judged twice, and the tally stops at the closing gong. Your
  partner gives up exactly at a hold-up, and only a finished trial has a report.
- **Loops.** A loop is refused just when the rules say so, and otherwise has just its own pulses,
  which keep their numbers in a report. Choosing or clearing one saves nothing.
- **The sound.** No pair comes near its neighbor, and even a ringing key takes its pitches from the
  latest rate. A delayed stroke, gong or click may be dropped, but never a stop.
- **Your figures.** Each has an id that no other has. A changed one keeps its place, or goes at the
  end if it wasn't in the list. Removing one and putting it straight back gives the same list.

Except for splitting a figure, the proofs don't rule out a panic or a hang.

### What else is only tested

- **The controls and the screen.** Tests play the page, at random too, and read it back. They cover
  when it starts over, clears a loop or abandons a trial, and the reason that it gives for a flag or
  a refused loop.
- **The tally.** Keys left ringing, the clean run, the marks on wrong keys and the help are tested,
  and so is that every note which has gone by was struck or is a gap. A trial's gaps and its report
  are compared with a plain model, and keys outside its four rounds change no report.
- **Your partner.** Tests check how far a stroke moves the pace, that the whole figure is then heard
  on time, that your partner stops each key at the next, and that you go on after a correction just
  as you would without it.
- **What's kept.** Bests, saving, links, Undo, the list's sketches and reading a figure back are
  tested. Sessions in two tabs are compared with a plain model of Your figures.
- **The sound.** Tests count the swells in the synthesizer's samples. A script records the built
  page, and hears both players, the gong, the clicks, the stops, a new rate, and no stale stroke
  after the sound has been held. Of the room's echo, it measures only the loudness.
- **The layout.** At 61 sizes of window from 320 by 320 up, with touch and without, a duet's keys,
  tally, coach, next two pulses and any loop's button are in sight, and the page doesn't scroll
  sideways. At four sizes, a trial and its report come into sight by themselves.
- **High contrast.** In Chromium's dark and light themes, each kind of mark and state has some part
  with a contrast of 3 to 1. That leaves out the river's faint ruling, and its top, which fades.

## The rules and limits

### Figures and parts

- A figure has 4 to 16 pulses. A pulse may have several keys, and each player has one mallet.
- The players don't swap parts, and both parts repeat with the figure. So `14-2-2-2` is flagged,
  though it could be played by swapping each time round. In that notation, 14 is two keys at once,
  and 0 would be a rest.
- The low part keeps to the low keys where it can, and a key in the very middle is shared. That's a
  preference, and never a reason to flag a figure.

### How your partner follows

These rules are for a *duet*, which is any playing outside a trial.

- Your partner starts at your first right key, and waits at each of your strokes. After that, a
  wrong key takes its pulse and leaves a gap, unless your partner has that note too. If you come in
  early, the notes that you hurried past are gaps.
- **The pace** opens at 500 ms a pulse, and stays between 60 and 1,500. Your first two strokes set
  it. There's no count-in, so a fast start can lose notes of your partner's, and those are real
  gaps. Each later stroke pulls the pace half of the way to yours, but slows it by a quarter at
  most.
- **A break** doesn't change the pace. That's a stroke which is over three seconds later than your
  partner expected, and too late for even the slowest pace.
- **Two keys at once** are one stroke. A key that comes less than 45 ms after your stroke sounds,
  and ends your clean run, but takes no pulse. The right key for that pulse shows as played and is
  no gap, whichever came first, and the wrong one is still marked. The first key alone decides which
  pulse that is.
- **A dropped note** is passed over. If you strike the key of your stroke after next, within half a
  pulse of its time, your partner joins you there and the notes between are gaps. If your next
  stroke has that key too, it counts as that one, since a player who hesitates and then strikes the
  lit key must never lose by it. So if you drop the first of two strokes on one key and play on, you
  can stay a stroke out until you go by the lit key.
- **A slip** can be corrected. If a wrong key has taken a pulse, and you follow it with the key that
  you missed, that's a correction, however late it comes. It sounds, takes no pulse, leaves the pace
  alone and isn't marked as wrong. The slip keeps its mark and any gap, and your clean run stays at
  0. A slip has one at most.
  - The rule for a dropped note comes first.
  - If your next stroke has that key too, it's a correction only before halfway from the slip to
    when that stroke is due, at your partner's pace.
  - A key that comes less than 45 ms after a correction takes no pulse either, unless it's your next
    stroke's key from halfway on, or it passes over a dropped note.
  - This is a guess at what you meant, from just the key and its time. If you meant that key for
    your next stroke, your partner still waits for that stroke. A correction that's taken for your
    next stroke or a dropped note, or that follows a second wrong stroke, still puts you ahead.
- If the page is held up so that a pulse is over 100 ms late, your partner goes on from there
  without catching up. Listen does the same.

### Stopping keys

- A key is **left ringing** if it still sounds 0.7 seconds after you strike another, or when you
  strike again after that. A correction counts here as any other stroke does.
- Keys that come less than 45 ms after the first of them are one stroke, at the time of the first.
  The right one may ring on, or the last if both are wrong. In a trial both may play notes, and then
  it's the later. The other, and the key before, have the usual time.
- **The help** is the switch Stop my keys for me. At each stroke, it stops all of your keys but the
  one that may ring on. Switching it, in any tab, starts the duet over.

### Trials

- **Starting.** Choose one of Listen's nine speeds, and press Start a trial. That choice is separate
  from Listen's, and starts at 120 pulses a minute. There's no trial of a flagged figure, or of a
  part with no strokes. Four clicks count you in, two pulses apart, from a second after you press,
  and the figure begins two pulses after the last. Your partner holds the pace for four rounds, and
  a gong, alone, ends the trial where a fifth would begin. Pressing the button again starts afresh.
- **Playing.** Each key sounds at once, and belongs to the nearest pulse, or the later if it's just
  halfway. Nothing is taken for a correction or a dropped note. The tally starts afresh, and stops
  at the closing gong. The lit key is that of your first note that's neither played nor missed.
  - Your part's key on that pulse plays its note, once. It's **on time** within a quarter of a
    pulse, inclusive, and otherwise **early** or **late**. The river says which.
  - Any other is a **wrong key**. It ends your clean run, but you can still play the note.
  - A note that's unplayed when its pulse is no longer the nearest is **missed**. That ends your
    clean run, and is a gap unless your partner has that note too.
  - A key whose pulse is outside the four rounds counts for nothing. It's never left ringing, and
    doesn't change whether another key is.
- **The report** counts your notes, in all and for each of your pulses, and your wrong keys and keys
  left ringing. Unless every note was on time, it names your weakest pulse, which is the first with
  the fewest on time. A **pass** has no missed note, wrong key or key left ringing, and at least
  three quarters of your notes on time. The report gives each reason for not passing.
  - It offers another trial at its speed, and after a pass, one at the next. Either becomes your
    chosen speed.
  - It takes the river's place, and the keys still sound under it. Closing it starts the duet over.
    Whatever else starts the duet over closes it too, but choosing a speed doesn't.
- **Giving up.** Stop, Start over, Listen, or changing the figure, the loop, your part, the trial's
  speed or the help abandons a trial, with no report and no pass. The last two do so from any tab.
  Changing the shimmer abandons nothing.
- **A hold-up** abandons a trial too, if it makes any pulse over 100 ms late, even a silent one or
  one of the count-in. Hiding the tab is such a hold-up. The page says why for ten seconds, or until
  you strike any key, whichever is later.
- **A slow speaker makes you seem late.** Your keys are timed by the page's clock, so if you play by
  ear, all the time that the sound takes to reach you counts as lateness. A wireless speaker can
  take 200 ms, and on time is within 125 ms at 120, and 20 at 750.

### Loops

- Under the grid, choose a first and a last pulse by their numbers, and press Loop. Choosing the
  whole figure is the same as having no loop.
- A loop has at least four pulses and a stroke of yours, and doesn't run past the figure's end. A
  flagged figure has none. The page says why it refuses one as you choose, and any loop or trial
  that you had goes on.
- A loop is also refused if it would give either of you three strokes in a row where its ends meet,
  and the page names those pulses. Handing a note to the other player would change your part, so
  this rules out 90 of the presets' 296 stretches of four pulses or more.
- The first pulse follows the last, and has the gong. Listen, the duet and trials all go round the
  loop, with the river and the lit key, and each time round is a round.
- The grid shows the whole figure with the loop marked, and it and the report keep the whole
  figure's pulse numbers. A button above the river names the loop, and clears it.
- Choosing or clearing a loop starts over, though Listen plays on. Opening a figure, even the same
  one, changing it, taking the other part or reloading clears the loop, and nothing else does.

### Your figures and links

- The figures that come with the page are its *presets*. Any figure that you change is kept under
  Your figures until you remove it. One that you edit into a preset, or into silence, leaves the
  list, and comes back at the end if you edit on.
- Each of your figures is its own, whatever its notes. An edit changes the one that you opened or
  just made, and only that one shows as chosen. If it has been removed, or another tab has changed
  it, an edit makes a new figure at the end, so that neither tab's notes are lost.
- Pressing the name of the figure on show starts it over, but keeps the pulses that you've cut off.
- Remove takes the figure whose button you pressed. Undo returns it to its place, or to the end if
  the list is now too short for that.
- A double click on Remove takes two figures, since the next one moves under the pointer. Each has
  its own Undo, but neither says which figure it's for. Undo the newest first to get your order
  back.
- The address names the figure, so you can send it to a friend. A link or a reload gives only the
  whole figure's notes, so it opens the first of your figures that has them.
- A friend's figure isn't kept unless you change it. Once you open another, you need the link again.

### What the browser remembers

- It remembers the shimmer, the help, the trial's speed, Your figures, your bests and your passes.
  Two tabs that save within milliseconds of each other may lose one save.
- A **best** is your fastest clean round of a preset without help, and a trial never changes it.
  It's set at the stroke that begins the next round, before you've had to stop the round's last key.
- Your fastest **pass** without help is kept for each part of each preset. The list shows it as
  "passed", for the part that you've chosen.

### The sound

- The sound needs https or localhost. A stroke that has waited 400 ms for the speaker isn't played.
- The grid and the shimmer's slider sound sample notes, which are no part of the duet. They're left
  to die away, and don't show as ringing. The slider sounds none in a trial.
- Overtones are as far apart as the pitches, so the whole sound has one shimmer. A real pair's would
  beat faster.

### Browsers and screens

- Stet's pages are experimental, and this one has been tried only in Chromium.
- The letters on the keys are places on a US keyboard, so another layout has other letters there.
- The smallest windows have no room for what was played, and in those the report scrolls.
- On a touch screen, a swipe that begins on a slider can move it as well as scroll the page.
- In high contrast, the page is drawn in your theme's colors. The lit key's bars are filled in, and
  a ringing key's have caps. The pad to stop is filled in, and gains a ring once its key is left
  ringing. The grid outlines the pulse that's playing, and dashes those that can't be split.

## Working on the code

    stet prove --thorough             # checks the proofs
    stet test --thorough --scripts    # runs the tests, which need chromium on PATH, or CHROME_PATH
    stet release                      # writes the site to site/dist

After a change to how the page looks, also run `stet build && SITE=site/tmp/site slow/contrast.mjs`.

The code is in site/src, with each file's tests and styles beside it, and each claim on the code
that it's about. The styles that views share are in site/style.css.

| | |
|-|-|
| The rules, which have no vars or views | tuning, figure, parts, splitter, loops, flaws, library, shelf, follower, trail, duet, speeds, pacer, trial, report, passes, score, cues, synth, currents, hands |
| The state | session, saved, composing, speaker, clock |
| The views | app, instrument, river, coach, transport, chooser, editor, looper, playing, starter, report_card, tuner, legend |
| Tests that span several files | layout, bests |
| The tests' helpers | looking, listening, touches, samples |

A view asks the session for whatever differs between a duet and a trial, such as the pace or the
next key. Keep score.stet and the tests' plain models separate from the code that they check.

Page tests hear the page through a fake speaker, since the real one doesn't start in a page test or
under `stet profile`. Nor can a page test force colors. So the scripts in test/ and slow/ drive
Chromium themselves, with the page's clock stopped.

The page uses Stet's look, icons, toasts, tooltips and list_keys. It leaves out these parts.

- extra/data_table has nothing to sort or filter in the report's four fixed rows or in the grid's
  toggles, and it would add 26 KB to the download.
- widgets/shortcuts binds commands to characters, and an instrument needs its keys by their place.
- widgets/dialog would silence the keys under a report, and put its buttons under a playing finger.
- widgets/range_slider would have sixteen stops for a loop's ends, which is too close for a finger.
- A hold-up isn't told in a toast, which would cover a phone's pads.
