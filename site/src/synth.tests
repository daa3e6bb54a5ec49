import ./tuning { keys }

const test_rate = 16_000.0

// Returns the left channel.
fn record(edit synth: Synth, seconds: F64) -> List<F64> {
  var heard = List<F64>()
  while F64(heard.size) < seconds * test_rate {
    var block = List.filled(160, F32(0.0))
    synth.fill(edit block)
    for at in 0..block.size by 2 { heard.push(F64(block[at])) }
  }

  heard
}

fn struck(gesture: Gesture, shimmer: Shimmer = 60) -> Synth {
  var synth = Synth(test_rate, shimmer)
  synth.cue(gesture, 0.0)
  synth
}

fn peak(samples: [F64]) -> F64 { samples.map(sample => sample.abs()).max() else 0.0 }

// Counts how often the loudness falls away, once the slow fade of the whole note is taken out.
fn dips(samples: [F64]) -> Int {
  loudness = samples.chunks(160).list().map(peak)

  // A note begins from silence, which isn't a dip.
  var count = 0, is_low = true
  for at, level in loudness {
    nearby = peak(loudness[max(at - 25, 0)..min(at + 25, loudness.size)])
    if level < 0.4 * nearby and not is_low { count += 1 }
    if level < 0.4 * nearby { is_low = true } else if level > 0.6 * nearby { is_low = false }
  }

  count
}

// How strongly the samples hold this pitch.
fn strength(samples: [F64], pitch: F64) -> F64 {
  var across = 0.0, up = 0.0
  for at, sample in samples {
    angle = tau * pitch * F64(at) / test_rate
    across += sample * angle.cos()
    up += sample * angle.sin()
  }

  (across * across + up * up).sqrt() / F64(samples.size)
}

test "every pair is heard to swell and fade at the chosen rate" {
  shimmer: Shimmer = each(20, 65, 100)
  gestures = keys.map(key => Gesture.strike(:you, key)) + [:strike(:partner, 3), :gong]
  for gesture in gestures {
    var synth = struck(gesture, shimmer)
    expect dips(record(edit synth, 2.0)) == shimmer / 5
  }
}

test "a key sounds both of its pitches, and not the one between them" {
  var synth = struck(:strike(:you, 3), 100)
  heard = record(edit synth, 1.0)
  expect strength(heard, 507.0) > 0.02 and strength(heard, 517.0) > 0.02
  expect strength(heard, 512.0) < 0.003
}

test "a key that's ringing takes up a new rate" {
  var synth = struck(:strike(:you, 1), 20)
  _ = record(edit synth, 0.5)
  synth.tune(80)
  expect dips(record(edit synth, 1.0)) == 8
}

test "damping stops that player's key, and no other" {
  var synth = struck(:strike(:you, 2))
  synth.cue(:damp(:partner, 2), 0.1)
  synth.cue(:damp(:you, 3), 0.1)
  synth.cue(:damp(:you, 2), 0.6)
  _ = record(edit synth, 0.4)
  expect peak(record(edit synth, 0.2)) > 0.1
  _ = record(edit synth, 0.2)
  expect peak(record(edit synth, 0.1)) == 0.0
}

test "a cue waits for its time" {
  var synth = Synth(test_rate, 60)
  synth.cue(:strike(:partner, 5), 0.05)
  expect peak(record(edit synth, 0.05)) == 0.0
  expect peak(record(edit synth, 0.02)) > 0.05
}

test "a shared note is louder than either player's alone" {
  var alone = struck(:strike(:you, 3)), both = struck(:strike(:you, 3))
  both.cue(:strike(:partner, 3), each(0.0, 0.005, 0.01))
  expect peak(record(edit both, 0.2)) > 1.3 * peak(record(edit alone, 0.2))
}

test "everything at once doesn't clip, and dies away" {
  var synth = struck(:gong)
  for key in keys {
    for player in Player.all { synth.cue(:strike(player, key), 0.0) }
  }

  expect peak(record(edit synth, 11.0)) < 1.0
  expect synth.voices.is_empty()
}

test "a hush stops everything, even what was cued, but not the stroke after it" {
  var synth = struck(:gong)
  _ = record(edit synth, 0.1)
  synth.cue(:strike(:partner, 4), 0.03)
  synth.cue(:hush, 0.0)
  synth.cue(:strike(:you, 1), 0.02)
  _ = record(edit synth, 0.3)
  expect synth.voices.map(voice => voice.bronze) == [:key(1)]
}

test "a stop can't overtake a stroke that was cued ahead, but your stroke doesn't wait for it" {
  var synth = Synth(test_rate, 60)
  synth.cue(:strike(:partner, 4), 0.03)
  synth.cue(:strike(:you, 3), 0.0)
  synth.cue(:damp(:partner, 4), 0.0)
  expect peak(record(edit synth, 0.01)) > 0.05
  _ = record(edit synth, 0.3)
  expect synth.voices.map(voice => voice.bronze) == [:key(3)]
}
