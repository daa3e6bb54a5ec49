// What the duet ought to sound, for the claims of duet.stet and pacer.stet. None of this runs, and
// it shares no helper with the code that it judges.
import ./cues { Cue, Gesture, Player }
import ./parts { Part, Split, Strokes }
import ./tuning { Key }

pub spec data Sounding { gesture: Gesture, time: Int }

// All of the cues but the stops.
pub spec fn soundings(cues: [Cue]) -> [Sounding] {
  cues.flat_map(cue => if cue.gesture is :damp(_, _) {
    []
  } else {
    [Sounding { gesture: cue.gesture, time: cue.time }]
  })
}

pub spec fn is_in_figure(split: Split, pulse: Int, key: Key) -> Bool {
  split.figure.pulses[pulse.floor_mod(split.figure.pulses.size)].has(key)
}

// The key that a player has on this pulse, when `yours` is the part that you took.
pub spec fn key_for(split: Split, yours: Part, player: Player, pulse: Int) -> Key? {
  strokes: Strokes = split.pulses[pulse.floor_mod(split.pulses.size)]
  if (player == :you) == (yours == :low) { strokes.low } else { strokes.high }
}

pub spec fn stroke_on(
  split: Split,
  yours: Part,
  player: Player,
  pulse: Int,
  time: Int,
) -> [Sounding] {
  key = key_for(split, yours, player, pulse) else return []
  [Sounding { gesture: :strike(player, key), time }]
}

pub spec fn gong_on(size: Int, pulse: Int, time: Int) -> [Sounding] {
  if size > 0 and pulse % size == 0 { [Sounding { gesture: :gong, time }] } else { [] }
}

// The gongs of the pulses after `from` and up to `to`, all at one time.
pub spec fn gongs(size: Int, from: Int, to: Int, time: Int) -> [Sounding] {
  decreases to - from

  if to <= from { [] } else { gongs(size, from, to - 1, time) + gong_on(size, to, time) }
}

// A pulse as it's written, with both parts.
pub spec fn written_pulse(split: Split, yours: Part, pulse: Int, time: Int) -> [Sounding] {
  gong_on(split.figure.pulses.size, pulse, time)
    + stroke_on(split, yours, :you, pulse, time)
    + stroke_on(split, yours, :partner, pulse, time)
}

// The pulses after `from` and up to `to`, as they're written. They're one pace apart, and the last
// is at `time`.
pub spec fn passage(
  split: Split,
  yours: Part,
  from: Int,
  to: Int,
  time: Int,
  pace: Int,
) -> [Sounding] {
  decreases to - from

  if to <= from { return [] }
  passage(split, yours, from, to - 1, time - pace, pace) + written_pulse(split, yours, to, time)
}

// A pulse of a trial, without you. Four rounds come between the count-in and the closing gong.
pub spec fn trial_pulse(split: Split, yours: Part, pulse: Int, time: Int) -> [Sounding] {
  size = split.figure.pulses.size
  if pulse < 0 {
    if pulse % 2 == 0 { [Sounding { gesture: :click, time }] } else { [] }
  } else if pulse < 4 * size {
    gong_on(size, pulse, time) + stroke_on(split, yours, :partner, pulse, time)
  } else {
    [Sounding { gesture: :gong, time }]
  }
}

// A trial's pulses from `from` up to but not including `to`, if pulse 0 is at `top`.
pub spec fn trial_passage(
  split: Split,
  yours: Part,
  from: Int,
  to: Int,
  top: Int,
  pace: Int,
) -> [Sounding] {
  range_list(from, to).flat_map(pulse => trial_pulse(split, yours, pulse, top + pulse * pace))
}

pub spec fn strikes(sounds: [Sounding], key: Key, time: Int) -> Bool {
  sounds.has(Sounding { gesture: :strike(:you, key), time })
    or sounds.has(Sounding { gesture: :strike(:partner, key), time })
}

// Whichever part is yours, a pulse has every note that the figure has there, and no other.
pub proof fn a_pulse_is_the_figure(split: Split, yours: Part, pulse: Int, time: Int, key: Key) {
  claim strikes(written_pulse(split, yours, pulse, time), key, time)
    == is_in_figure(split, pulse, key)
}
