// Makes the sound, sample by sample. Each bar is a few fading sine waves. Nothing here adds a
// tremolo: the shimmer is just the two bars of a pair drifting in and out of step.
import math { tau }
import ./cues { Gesture, Player }
import ./tuning { Bronze, Shimmer, hertz, pair_of }

// One way in which a bar vibrates. It falls to about a third of its level every `fade` seconds.
data Mode { ratio: F64, level: F64, fade: F64 }

const key_modes: List<Mode> = [
  Mode { ratio: 1.0, level: 0.11, fade: 1.1 },
  Mode { ratio: 2.76, level: 0.045, fade: 0.28 },
  Mode { ratio: 5.18, level: 0.025, fade: 0.08 },
  Mode { ratio: 8.6, level: 0.018, fade: 0.02 },
]

const gong_modes: List<Mode> = [
  Mode { ratio: 1.0, level: 0.1, fade: 1.3 },
  Mode { ratio: 2.0, level: 0.04, fade: 0.9 },
  Mode { ratio: 2.98, level: 0.018, fade: 0.5 },
]

// A click is a dry tick, as of wood. It's far higher and shorter than a key, and has no pair.
const click_pitch = 1600.0
const click_level = 0.45

// These are in seconds.
const key_attack = 0.001
const gong_attack = 0.02
const damped_fade = 0.018
const click_fade = 0.007

const inaudible = 0.00005

// A mode as it sounds in both bars of a pair. The phases are in turns.
data Tone { mode: Mode, level: F64, lower_phase: F64, upper_phase: F64 }

// The gong has no player.
data Voice {
  bronze: Bronze,
  player: Player?,
  tones: List<Tone>,
  age: F64 = 0.0,
  is_damped: Bool = false,
}

data Waiting { gesture: Gesture, due: F64 }

pub type Synth {
  sample_rate: F64,
  shimmer: Shimmer,
  seconds: F64 = 0.0,
  voices: List<Voice> = [],
  waiting: List<Waiting> = [],
  // How many seconds old the click is, while one sounds.
  click_age: F64? = none,
}

pub fn Synth.new(sample_rate: F64, shimmer: Shimmer) -> Synth { Synth { sample_rate, shimmer } }

// This also retunes whatever is ringing, so two rates are never heard at once.
pub fn Synth.tune(edit self, shimmer: Shimmer) {
  claim @shimmer == shimmer

  @shimmer = shimmer
}

pub fn Synth.cue(edit self, gesture: Gesture, delay_seconds: F64) {
  claim @shimmer == old @shimmer

  // A hush also takes back what was cued before it and hasn't sounded yet.
  if gesture == :hush { @waiting.clear() }

  // Each player's gestures keep their order, or a key might be stopped before it's struck.
  var due = @seconds + delay_seconds
  for earlier in @waiting {
    if earlier.gesture.player() == gesture.player() { due = max(due, earlier.due) }
  }

  @waiting.push(Waiting { gesture, due })
}

// Adds the next sound to a silent block, whose samples are left and right in turn.
pub fn Synth.fill(edit self, edit block: [F32]) {
  // Whoever struck a pair, and whenever, its pitches are looked up at the rate that's chosen now.
  claim before pair_of(_, shimmer) { shimmer == old @shimmer }
  claim @shimmer == old @shimmer

  now = @seconds
  due = @waiting.filter(waiting => waiting.due <= now)
  @waiting.retain(waiting => waiting.due > now)
  for waiting in due { @perform(waiting.gesture) }

  for edit voice in @voices { voice.add_to(edit block, @shimmer, 1.0 / @sample_rate) }
  @voices.retain(voice => not voice.tones.is_empty())
  if @click_age is some(age) { @click_age = add_click(edit block, age, 1.0 / @sample_rate) }

  // This rounds off the peaks, so that many keys at once can't clip.
  for edit sample in block { sample = sample / (1.0 + sample * sample).sqrt() }
  @seconds += F64(block.size / 2) / @sample_rate
}

fn Synth.perform(edit self, gesture: Gesture) {
  match gesture {
    :strike(player, key) => @strike(:key(key), player, key_modes)
    :damp(player, key) => @damp(:key(key), player)
    :gong => @strike(:gong, none, gong_modes)
    :click => @click_age = 0.0
    :hush => @hush()
  }
}

fn Synth.strike(edit self, bronze: Bronze, player: Player?, modes: [Mode]) {
  @damp(bronze, player)

  // Both players' bars take their phase from one clock, so a shared note can't cancel itself out.
  turns = hertz(pair_of(bronze, @shimmer).lower) * @seconds
  tones = modes.map(mode => {
    phase = fraction(turns * mode.ratio)
    Tone { mode, level: mode.level, lower_phase: phase, upper_phase: phase }
  })

  @voices.push(Voice { bronze, player, tones })
}

fn Synth.damp(edit self, bronze: Bronze, player: Player?) {
  for edit voice in @voices {
    if voice.bronze == bronze and voice.player == player { voice.is_damped = true }
  }
}

fn Synth.hush(edit self) {
  for edit voice in @voices { voice.is_damped = true }
}

// `step` is the length of one sample, in seconds.
fn Voice.add_to(edit self, edit block: [F32], shimmer: Shimmer, step: F64) {
  pair = pair_of(@bronze, shimmer)
  attack = if @bronze == :gong { gong_attack } else { key_attack }
  (left, right) = balance(@player)
  frames = block.size / 2
  for edit tone in @tones {
    // The overtones are as far apart as the pitches, so that they shimmer along with them.
    lower = hertz(pair.lower) * tone.mode.ratio
    upper = lower + hertz(pair.upper - pair.lower)
    decay = (-step / (if @is_damped { damped_fade } else { tone.mode.fade })).exp()
    for frame in 0..frames {
      swell = min((@age + F64(frame) * step) / attack, 1.0)
      sample = tone.next_sample(lower * step, upper * step, decay) * swell
      block[2 * frame] += F32(sample * left)
      block[2 * frame + 1] += F32(sample * right)
    }
  }

  @age += F64(frames) * step
  @tones.retain(tone => tone.level > inaudible)
}

fn Tone.next_sample(edit self, lower_turn: F64, upper_turn: F64, decay: F64) -> F64 {
  @lower_phase = fraction(@lower_phase + lower_turn)
  @upper_phase = fraction(@upper_phase + upper_turn)
  @level *= decay

  // One bar is a little softer, so the pair never falls quite silent.
  @level * ((tau * @lower_phase).sin() + 0.75 * (tau * @upper_phase).sin())
}

// Returns the click's age after this block, or none once it has died away.
fn add_click(edit block: [F32], age: F64, step: F64) -> F64? {
  frames = block.size / 2
  for frame in 0..frames {
    seconds = age + F64(frame) * step
    level = click_level * (-seconds / click_fade).exp()
    if level <= inaudible { return none }
    sample = F32(level * (tau * click_pitch * seconds).sin())
    block[2 * frame] += sample
    block[2 * frame + 1] += sample
  }

  age + F64(frames) * step
}

// You sit a little to the left, and your partner to the right.
fn balance(player: Player?) -> (F64, F64) {
  match player {
    some(:you) => (1.0, 0.6)
    some(:partner) => (0.55, 0.9)
    none => (0.8, 0.8)
  }
}

fn fraction(turns: F64) -> F64 { turns - turns.floor() }
