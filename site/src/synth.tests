import ./tuning { keys }

const test_rate = 16_000.0

// Returns the left channel.
fn record(edit synth: Synth, seconds: F64) -> List<F64> {
  var heard = List<F64>()
  while F64(heard.size) < seconds * test_rate {
    var block = List.filled(160, F32(0.0))
    synth.fill(edit block)
    for at in 0..block.size by 2 { heard.push(F64(block[at])) }
  }

  heard
}

fn struck(gesture: Gesture, shimmer: Shimmer = 60) -> Synth {
  var synth = Synth(test_rate, shimmer)
  synth.cue(gesture, 0.0)
  synth
}

fn peak(samples: [F64]) -> F64 { samples.map(sample => sample.abs()).max() else 0.0 }

// Counts how often the loudness falls away, once the slow fade of the whole note is taken out.
fn dips(samples: [F64]) -> Int {
  loudness = samples.chunks(160).list().map(peak)

  // A note begins from silence, which isn't a dip.
  var count = 0, is_low = true
  for at, level in loudness {
    nearby = peak(loudness[max(at - 25, 0)..min(at + 25, loudness.size)])
    if level < 0.4 * nearby and not is_low { count += 1 }
    if level < 0.4 * nearby { is_low = true } else if level > 0.6 * nearby { is_low = false }
  }

  count
}

// How strongly the samples hold this pitch.
fn strength(samples: [F64], pitch: F64) -> F64 {
  var across = 0.0, up = 0.0
  for at, sample in samples {
    angle = tau * pitch * F64(at) / test_rate
    across += sample * angle.cos()
    up += sample * angle.sin()
  }

  (across * across + up * up).sqrt() / F64(samples.size)
}

// A stroke on each pair: your five, your partner's five and the gong.
fn every_stroke() -> List<Gesture> {
  Player.all.flat_map(player => keys.map(key => Gesture.strike(player, key))) + [:gong]
}

test "every pair is heard to swell and fade at the chosen rate" {
  shimmer: Shimmer = each(20, 65, 100)
  for gesture in every_stroke() {
    var synth = struck(gesture, shimmer)
    expect dips(record(edit synth, 2.0)) == shimmer / 5
  }
}

test "each player's key sounds both of its pitches, and not the one between them" {
  player = each(Player.you, Player.partner)
  for at, center in [432.0, 466.0, 512.0, 644.0, 688.0] {
    var synth = struck(:strike(player, keys[at]), 100)

    // Your partner sits farther from the left channel.
    heard =
      record(edit synth, 1.0).map(sample => if player == :you { sample } else { sample / 0.55 })
    expect strength(heard, center - 5.0) > 0.02 and strength(heard, center + 5.0) > 0.02
    expect strength(heard, center) < 0.003
  }
}

test "every pair that's ringing takes up a new rate" {
  for gesture in every_stroke() {
    var synth = struck(gesture, 20)
    _ = record(edit synth, 0.5)
    synth.tune(80)
    expect dips(record(edit synth, 1.0)) == 8
  }
}

test "damping stops that player's key, and no other" {
  var synth = struck(:strike(:you, 2))
  synth.cue(:damp(:partner, 2), 0.1)
  synth.cue(:damp(:you, 3), 0.1)
  synth.cue(:damp(:you, 2), 0.6)
  _ = record(edit synth, 0.4)
  expect peak(record(edit synth, 0.2)) > 0.1
  _ = record(edit synth, 0.2)
  expect peak(record(edit synth, 0.1)) == 0.0
}

test "either player can stop each key, and be heard on both sides until then" {
  player = each(Player.you, Player.partner)
  for key in keys {
    var synth = struck(:strike(player, key)), block = List.filled(160, F32(0.0))
    synth.fill(edit block)
    frames = block.chunks(2).list()
    (left, right) =
      (peak(frames.map(frame => F64(frame[0]))), peak(frames.map(frame => F64(frame[1]))))
    expect min(left, right) > 0.05 and (if player == :you { left > right } else { right > left })

    synth.cue(:damp(player, key), 0.0)
    _ = record(edit synth, 0.2)
    expect peak(record(edit synth, 0.01)) == 0.0
  }
}

test "a key that's struck again starts afresh, and doesn't pile up" {
  var synth = struck(:strike(:you, 2))
  synth.cue(:strike(:you, 2), 0.1)
  _ = record(edit synth, 0.4)
  expect synth.voices.size == 1
}

test "a cue waits for its time" {
  var synth = Synth(test_rate, 60)
  synth.cue(:strike(:partner, 5), 0.05)
  expect peak(record(edit synth, 0.05)) == 0.0
  expect peak(record(edit synth, 0.02)) > 0.05
}

test "a shared note is louder than either player's alone" {
  var alone = struck(:strike(:you, 3)), both = struck(:strike(:you, 3))
  both.cue(:strike(:partner, 3), each(0.0, 0.005, 0.01))
  expect peak(record(edit both, 0.2)) > 1.3 * peak(record(edit alone, 0.2))
}

test "everything at once doesn't clip, and dies away" {
  var synth = struck(:gong)
  for key in keys {
    for player in Player.all { synth.cue(:strike(player, key), 0.0) }
  }

  expect peak(record(edit synth, 11.0)) < 1.0
  expect synth.voices.is_empty()
}

test "a hush stops everything, even what was cued, but not the stroke after it" {
  var synth = struck(:gong)
  _ = record(edit synth, 0.1)
  synth.cue(:strike(:partner, 4), 0.03)
  synth.cue(:hush, 0.0)
  synth.cue(:strike(:you, 1), 0.02)
  _ = record(edit synth, 0.3)
  expect synth.voices.map(voice => voice.bronze) == [:key(1)]
}

test "a stop can't overtake a stroke that was cued ahead, but your stroke doesn't wait for it" {
  var synth = Synth(test_rate, 60)
  synth.cue(:strike(:partner, 4), 0.03)
  synth.cue(:strike(:you, 3), 0.0)
  synth.cue(:damp(:partner, 4), 0.0)
  expect peak(record(edit synth, 0.01)) > 0.05
  _ = record(edit synth, 0.3)
  expect synth.voices.map(voice => voice.bronze) == [:key(3)]
}

// The help does this to a wrong key that comes just after the right one.
test "a key that's stopped as it's struck is still heard" {
  var synth = struck(:strike(:you, 3))
  synth.cue(:damp(:you, 3), 0.0)
  expect peak(record(edit synth, 0.2)) > 0.1
  expect peak(record(edit synth, 0.01)) == 0.0
}

test "a click is as loud as a key, but has no key's pitch and is over at once" {
  var synth = struck(:click)
  heard = record(edit synth, 0.07)
  expect peak(heard) > 0.3 and strength(heard, 1600.0) > 0.015
  for center in [432.0, 466.0, 512.0, 644.0, 688.0] { expect strength(heard, center) < 0.002 }
  expect peak(record(edit synth, 0.1)) == 0.0
}

test "a hush takes back a click that was cued" {
  var synth = Synth(test_rate, 60)
  synth.cue(:click, 0.03)
  synth.cue(:hush, 0.0)
  expect peak(record(edit synth, 0.1)) == 0.0
}
