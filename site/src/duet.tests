import random
import ./figure { written }
import ./library { Preset }
import ./listening { told }
import ./samples { ringing_keys }
import ./trail { Tally }

// The low part is 1 . 2 . 3 . 3 . and the high part is . 4 . 4 3 . 3 5.
fn stones(part: Part = :low) -> Duet { Duet(Preset.stones.figure(), part) }

test "your partner fills your rests, shares the middle key and damps as a player should" {
  var duet = stones()
  expect told(duet.strike(1, 0)) == ["0 gong", "0 you 1"]
  expect told(duet.advance(480)) == ["500 partner 4"]
  expect told(duet.strike(2, 800)) == ["800 you 2"]
  expect told(duet.damp(1, 820)) == ["820 you stop 1"]
  expect told(duet.advance(1190)) == ["1200 partner 4"]
  expect told(duet.strike(3, 1600)) == ["1600 you 3", "1600 partner stop 4", "1600 partner 3"]
  expect duet.trail.tally == Tally { run: 3 }
}

test "played in time, the two parts sound every note of the figure and no other" {
  for preset in Preset.all.filter(preset => preset != :knot) {
    figure = preset.figure()
    var duet = Duet(figure, each(Part.low, Part.high)), heard = List<Cue>()
    for pulse in 0..3 * figure.size() {
      heard += duet.advance(500 * pulse)
      if duet.key_at(pulse, duet.part) is some(key) { heard += duet.strike(key, 500 * pulse) }
    }

    for pulse in figure.size()..3 * figure.size() {
      expect keys_struck(heard, 500 * pulse) == Set.of(figure.pulses[pulse % figure.size()])
    }

    expect duet.trail.gaps == []
  }
}

type Length = Int where 4 <= it <= 16
type Earliness = Int where 0 <= it <= 30

// Any figure that can be split. A note that would spoil that is left out.
fn figure_with(length: Length, notes: [(u8, Key)]) -> Figure {
  var figure = Figure { pulses: List.filled(length, []) }
  for (pulse, key) in notes[..min(notes.size, 24)] {
    changed = figure.toggled(Int(pulse) % length, key)
    if splitter.split(changed) is not none { figure = changed }
  }

  figure
}

test "at any steady pace, the two parts sound any figure on time" (
  length: Length,
  notes: List<(u8, Key)>,
  part: Part,
  pace: Pace,
  frame_lead: Earliness,
) {
  set_time_limit(2m)
  figure = figure_with(length, notes)
  var duet = Duet(figure, part), has_struck = false, gaps_at_first: Int? = none
  for pulse in 0..3 * length {
    now = pace * pulse
    var heard = duet.advance(now - frame_lead)
    if duet.key_at(pulse, part) is some(key) {
      heard += duet.strike(key, now)

      // Two strokes give the pace.
      if gaps_at_first is none and has_struck {
        gaps_at_first = duet.trail.tally.gaps
        continue
      }

      has_struck = true
    }

    if gaps_at_first is none { continue }
    expect keys_struck(heard, now) == Set.of(figure.pulses[pulse % length])
    expect heard.all(cue => cue.time == now)
    expect heard.count(cue => cue.gesture == :gong) == if pulse % length == 0 { 1 } else { 0 }
    expect duet.trail.tally.gaps == gaps_at_first
  }

  expect duet.pace() == gaps_at_first.map(_ => pace)
}

test "listening sounds any figure on time, and stops each key at its player's next" (
  length: Length,
  notes: List<(u8, Key)>,
  part: Part,
  pace: Pace,
) {
  set_time_limit(2m)
  figure = figure_with(length, notes)
  var duet = Duet(figure, part), struck_at = Map<(Player, Key), Time>()
  duet.listen(pace, -pace)
  for pulse in 0..2 * length {
    now = pace * pulse
    heard = duet.advance(now)
    expect keys_struck(heard, now) == Set.of(figure.pulses[pulse % length])
    for cue in heard {
      if cue.gesture is :strike(player, key) { struck_at[(player, key)] = cue.time }
      if cue.gesture is :damp(player, key) {
        expect heard.any(
          other => other.gesture is :strike(striker, next) and striker == player and next != key
        )
        _ = struck_at.swap_remove((player, key))
      }
    }

    // A key that has died away needs no stopping.
    struck_at.retain((_, time) => now - time < 4000)
    for player in Player.all { expect struck_at.count((voice, _) => voice.0 == player) <= 1 }
  }
}

fn keys_struck(cues: [Cue], time: Time) -> Set<Key> {
  Set.of(cues.filter_map(cue => if cue.time == time and cue.gesture is :strike(_, key) {
    some(key)
  } else {
    none
  }))
}

test "a wrong key leaves a gap, unless your partner has the same note" {
  var duet = stones()
  _ = duet.strike(1, 0)
  _ = duet.strike(5, 1000)
  _ = duet.strike(5, 2000)
  expect duet.trail.gaps == [Gap { pulse: 2, key: 2 }] and duet.trail.tally.run == 0
}

test "your partner's key is a wrong key for you, though the figure has it" {
  var duet = Duet(written("1-0-14-0"), :low)
  _ = duet.strike(1, 0)
  _ = duet.strike(4, 1000)
  expect duet.trail.notes.map(note => note.stroke.is_stray) == [false, true, false]
  expect duet.trail.gaps == [Gap { pulse: 2, key: 1 }]
}

test "a clean round is counted in the strokes of your own part" {
  var duet = stones(:high), speeds = List<Int?>()
  for (pulse, key) in [
    (1, Key(4)), (3, Key(4)), (4, Key(3)), (6, Key(3)), (7, Key(5)), (9, Key(4)),
  ] {
    _ = duet.strike(key, 500 * pulse)
    _ = duet.damp_for_you(500 * pulse)
    speeds.push(duet.clean_round_speed())
  }

  expect speeds == [none, none, none, none, none, some(120)]
}

test "coming in before your partner leaves a gap in their part" {
  var duet = stones()
  _ = duet.strike(1, 0)
  expect told(duet.strike(2, 300)) == ["300 you 2"]
  expect duet.trail.gaps == [Gap { pulse: 1, key: 4 }]
}

test "a dropped note is a gap, and so is what your partner was waiting to play" {
  var duet = stones()
  _ = duet.strike(1, 0)
  expect told(duet.advance(500)) == ["500 partner 4"]
  expect told(duet.strike(3, 2000)) == ["2000 you 3", "2000 partner stop 4", "2000 partner 3"]
  expect duet.trail.gaps == [Gap { pulse: 2, key: 2 }, Gap { pulse: 3, key: 4 }]
}

test "the second of two keys at once sounds and ends the run, but takes no pulse" {
  var duet = stones()
  _ = duet.strike(1, 0)
  expect told(duet.strike(2, 44)) == ["44 you 2"] and duet.next_key() == 2
  expect duet.trail.tally == Tally {}
}

test "the notes before your first stroke aren't gaps" {
  var duet = stones(:high)
  expect told(duet.strike(2, 0)) == ["0 you 2"] and not duet.has_begun()
  _ = duet.strike(4, 500)
  expect duet.has_begun() and duet.trail.gaps == []
}

test "with no parts to play, the keys sound alone and then all is still" {
  var duet = Duet(written(each("14-14-14-14", "0-0-0-0")), :low)
  expect told(duet.strike(1, 0)) == ["0 you 1"] and not duet.is_still(0)
  expect duet.advance(5000) == [] and duet.is_still(5000) and duet.next_key() is none
}

test "however you play, each note of the figure that has gone by was struck or is a gap" (
  preset: Preset?,
  length: Length,
  notes: List<(u8, Key)>,
  part: Part,
  strokes: List<(Key, u8)>,
) {
  set_time_limit(2m)
  var duet = Duet(preset?.figure() else figure_with(length, notes), part), now = 0
  first = duet.next_stroke() else return
  for (key, wait) in strokes[..min(strokes.size, 20)] {
    now += 8 * Int(wait)
    _ = duet.strike(key, now)
  }

  for pulse in first..=(duet.follower?.beat?.pulse else -1) {
    for key in duet.chord_at(pulse) {
      is_struck = duet.trail.notes.any(note => {
        stroke = note.stroke
        is_correction = stroke.mends_slip and not stroke.is_second_key
        stroke.pulse == pulse and stroke.key == key and not stroke.is_stray and not is_correction
      })

      expect is_struck != duet.trail.gaps.has(Gap { pulse, key })
    }
  }
}

test "the gong sounds even if you hurry past it" {
  var duet = Duet(written("1-0-0-5"), :high)
  _ = duet.strike(5, 0)
  expect told(duet.strike(5, 200)) == ["200 gong", "200 you 5"]
}

test "a wrong key before a late entry is marked just under the line" {
  var duet = Duet(written("1-1-0-1-0-1-0-5"), :high)
  _ = duet.strike(2, 0)
  expect duet.place(0) == 7.0 and duet.trail.notes[0].stroke.pulse == 6
}

test "however you play, each key is marked within a pulse of the line as you strike it" (
  length: Length,
  notes: List<(u8, Key)>,
  part: Part,
  strokes: List<(Key, u8)>,
) {
  set_time_limit(2m)
  var duet = Duet(figure_with(length, notes), part), now = 0
  for (key, wait) in strokes[..min(strokes.size, 20)] {
    now += 8 * Int(wait)
    _ = duet.strike(key, now)
    note = duet.trail.ringing(:you).last() else panic("the key is ringing")
    expect note.stroke.key == key and (duet.place(now) - F64(note.stroke.pulse)).abs() <= 1.0
  }
}

// What a correction must leave alone.
fn progress(duet: Duet) -> (Beat?, Pace?, List<Gap>, Int, Int) {
  (duet.follower?.beat, duet.pace(), duet.trail.gaps, duet.trail.tally.gaps, duet.trail.tally.run)
}

// Stops the key at once, so that only the notes count.
fn tap(edit duet: Duet, key: Key, now: Time) {
  expect keys_struck(duet.strike(key, now), now).has(key)
  _ = duet.damp(key, now)
}

test "in any figure and at any pace, you go on after a correction just as you would without it" (
  length: Length,
  notes: List<(u8, Key)>,
  part: Part,
  pace: Pace,
  seed: u32,
) {
  set_time_limit(2m)
  var plain = Duet(figure_with(length, notes), part), dice = random.new(seed)
  var corrected = copy plain, corrected_at = 0, missed: Key? = none
  yours = List
    .filled_by(5 * length, pulse => pulse)
    .filter_map(pulse => plain.key_at(pulse, part).map(key => (pulse, key)))
  for at in 1..yours.size {
    ((pulse, right), (next, next_key)) = (yours[at - 1], yours[at])
    (now, due) = (pace * pulse, pace * next)

    // Two right strokes give the pace. A slip mustn't be a correction itself, or at once with one.
    drawn = Key(1 + dice.below(5))
    key = if at <= 2 or missed == drawn or now - corrected_at < 45 { right } else { drawn }
    missed = if key == right { none } else { right }
    tap(edit plain, key, now)
    tap(edit corrected, key, now)
    expect progress(corrected) == progress(plain)

    end = if next_key == right { (now + due + 1) / 2 } else { due }
    times = [now + 45, now + dice.below(end - now), end - 1]
    time = times[dice.below(3)]
    for counted in now..due by pace {
      _ = plain.advance(counted)
      _ = corrected.advance(counted)
      if key != right and max(now + 45, counted) <= time < min(end, counted + pace) {
        _ = plain.advance(time)
        tap(edit corrected, right, time)
        corrected_at = time
        expect corrected.trail.notes.last()?.stroke.is_stray == false
      }

      expect progress(corrected) == progress(plain)
    }
  }
}

// The low part is 2 . 1 . over and over. Key 3 has just taken pulse 4 from key 2, at 2,000.
fn slipped() -> Duet {
  var duet = Duet(Preset.rain.figure(), :low)
  tap(edit duet, 2, 0)
  tap(edit duet, 1, 1000)
  _ = duet.strike(3, 2000)
  duet
}

test "the wrong key has to be stopped within 0.7 seconds of its correction" {
  var duet = slipped()
  expect told(duet.strike(2, 2300)) == ["2300 you 2"]
  _ = duet.advance(3000)
  expect duet.trail.tally == Tally { gaps: 1 }
  _ = duet.advance(3001)
  expect duet.trail.tally == Tally { gaps: 1, left_ringing: 1 }
}

test "a slip or its correction may be two keys at once" {
  var duet = slipped()
  tap(edit duet, 4, 2020)
  tap(edit duet, 2, 2300)
  tap(edit duet, each(1, 2, 3), 2344)
  expect duet.follower?.beat == Beat { pulse: 4, time: 2000 } and duet.trail.tally.gaps == 1
  tap(edit duet, 1, 2345)
  expect duet.follower?.beat == Beat { pulse: 6, time: 2345 }
}

test "a slip can't be corrected once you've gone on" {
  var duet = slipped()
  tap(edit duet, each(1, 3), 3000)
  tap(edit duet, 2, 3300)
  expect duet.follower?.beat == Beat { pulse: 8, time: 3300 }
}

test "in any figure and order, wrong keys at once with the right one cost you only your run" (
  length: Length,
  notes: List<(u8, Key)>,
  part: Part,
  pace: Pace,
  is_helped: Bool,
  seed: u32,
) {
  set_time_limit(2m)
  var clean = Duet(figure_with(length, notes), part), dice = random.new(seed)
  var clumsy = copy clean
  for pulse in 0..3 * length {
    now = pace * pulse
    _ = clean.advance(now)
    _ = clumsy.advance(now)
    right = clean.key_at(pulse, part) else continue
    var others = [1, 2, 3, 4, 5].map(key => Key(key)).filter(key => key != right)
    dice.shuffle(edit others)
    wrong = others[..1 + dice.below(2)]

    // The right key comes first until your partner has your pace. Before that, a wrong one wouldn't
    // begin, or might be in time for a dropped note.
    var struck = [right] + wrong
    if clean.pace() is not none { dice.shuffle(edit struck) }
    tap(edit clean, right, now)
    delays = [0, dice.below(45), 44]
    for at, key in struck {
      time = now + delays[at]
      expect keys_struck(clumsy.strike(key, time), time).has(key)
      stroke = clumsy.trail.ringing(:you).last()?.stroke else panic("the key is ringing")
      expect if key == right {
        not stroke.is_stray and stroke.pulse == pulse
      } else {
        stroke.is_stray
      }

      if is_helped { _ = clumsy.damp_for_you(time) }
    }

    stop_time = now + min(pace - 1, 700)
    if not is_helped {
      for key in others { _ = clumsy.damp(key, stop_time) }
    }

    _ = clean.advance(stop_time)
    _ = clumsy.advance(stop_time)
    expect ringing_keys(clumsy.trail) == [right]
    expect clumsy.trail.tally == Tally { gaps: clean.trail.tally.gaps }
    expect clumsy.trail.gaps == clean.trail.gaps
    expect clumsy.follower?.beat == clean.follower?.beat and clumsy.pace() == clean.pace()
  }
}

test "of two keys at once, the wrong one and the key before have 0.7 seconds, or until your next" {
  (first, second) = each((Key(3), Key(2)), (Key(2), Key(3)))

  // The key before is your stroke before, or else a stray one before you begin.
  var duet = Duet(Preset.rain.figure(), :low)
  if each(true, false) { tap(edit duet, 2, 0) }
  for (key, time) in [(Key(1), 1000), (first, 2000), (second, 2040)] { _ = duet.strike(key, time) }

  var hurried = copy duet
  _ = hurried.strike(5, 2085)
  expect hurried.trail.tally.left_ringing == 2
  _ = duet.advance(2700)
  expect duet.trail.tally.left_ringing == 0
  _ = duet.advance(each(2701, 9000))
  expect duet.trail.notes.filter(note => note.is_left_ringing).map(note => note.stroke.key)
    == [1, 3]
}

test "of two wrong keys at once, the last rings on and the gap stays" {
  var duet = slipped()
  _ = duet.strike(4, 2020)
  expect told(duet.damp_for_you(2020)) == ["2020 you stop 3"]
  expect duet.trail.tally == Tally { gaps: 1 }
}

test "a wrong key at once with a correction is the one that's stopped" {
  var duet = slipped()
  for (key, time) in [(Key(2), 2300), (Key(1), 2320)] { _ = duet.strike(key, time) }
  expect told(duet.damp_for_you(2320)) == ["2320 you stop 3", "2320 you stop 1"]
  expect duet.trail.tally == Tally { gaps: 1 }
}

test "a right key that bounces fills just its own gap, and leaves nothing to correct" {
  var duet = slipped()
  for (key, time) in [(Key(3), 3000), (Key(1), 3010), (Key(1), 3020)] { tap(edit duet, key, time) }
  expect duet.trail.gaps == [Gap { pulse: 4, key: 2 }] and duet.trail.tally == Tally { gaps: 1 }
  tap(edit duet, 1, 3300)
  expect duet.follower?.beat == Beat { pulse: 8, time: 3300 }
}

test "the first of two keys at once decides whether you've dropped a note" {
  (first, second, pulse) = each((Key(2), Key(1), 4), (Key(1), Key(2), 2))
  var duet = Duet(Preset.rain.figure(), :low)
  for (key, time) in [(Key(2), 0), (first, 1750), (second, 1770)] { tap(edit duet, key, time) }
  expect duet.follower?.beat == Beat { pulse, time: 1750 }
  expect duet.trail.gaps.all(gap => gap.pulse < pulse)
}
