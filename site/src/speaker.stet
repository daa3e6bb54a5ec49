// Runs the synthesizer on the browser's audio thread, and passes it the page's cues.
import browser
import random
import sound
import ./clock
import ./cues { Cue, still_due }
import ./synth { Synth }
import ./tuning { Shimmer, usual_shimmer }

// A test puts its own provider here, to hear what the page plays.
pub port Speaker {
  switch_on()
  play(cues: [Cue])
  tune(shimmer: Shimmer)
}

pub data SynthSpeaker {}

pub SynthSpeaker is Speaker {
  fn switch_on(self) { start() }
  fn play(self, cues: [Cue]) { enqueue(cues) }
  fn tune(self, shimmer: Shimmer) { retune(shimmer) }
}

const room_seconds = 1.2
const room_level = 0.22

var is_on = false
var audio: AudioContext? = none
var is_running = false
var queue: List<Cue> = []
var chosen_shimmer: Shimmer = usual_shimmer

pub var is_unavailable = false

fn start() { @is_on = true }

fn enqueue(cues: [Cue]) {
  if not @is_unavailable { @queue.extend(cues) }
}

fn retune(shimmer: Shimmer) { @chosen_shimmer = shimmer }

// A browser allows sound only after a click or a key press, so each of those calls this.
pub action wake() {
  overlap if running

  context = @audio else return

  // If the browser refuses, as it may during a phone call, the next press tries again.
  if context.state != :running {
    await context.resume() catch _ {}
  }
}

task run_synth {
  run while @is_on

  if window.supports("AudioContext") and window.supports("AudioWorkletNode") {
    context = AudioContext(latency_hint: :interactive)
    @audio = context
    @is_running = context.state == :running
    context.on_statechange(_ => @is_running = context.state == :running)
    await feed(context)
  }

  @is_unavailable = true
}

// Returns only if the synthesizer can't be started.
fn feed(context: AudioContext) {
  sample_rate = context.sample_rate
  var (node, synth) = await sound.keep(
    context,
    () => Synth(sample_rate, usual_shimmer),
    Synth.fill,
    channels: 2,
  ) else return
  node.connect(context.destination)
  add_room(context, node)

  var tuned: Shimmer = usual_shimmer
  loop {
    // While the browser holds the sound, cues wait here, where they can go stale. The synthesizer's
    // clock stops meanwhile, so it would play them all at once.
    await until @is_running and (not @queue.is_empty() or @chosen_shimmer != tuned)
    now = clock.now()
    cues = still_due(@queue, now)
    @queue.clear()
    tuned = @chosen_shimmer
    shimmer = tuned
    await synth.run((edit it) => {
      it.tune(shimmer)
      for cue in cues { it.cue(cue.gesture, F64(cue.time - now) / 1000.0) }
    })
  }
}

// A short echo made of fading noise, like an open pavilion's.
fn add_room(context: AudioContext, source: AudioNode) {
  length = (context.sample_rate * room_seconds).to_int_clamped(1, 1_000_000)
  echo = context.create_buffer(2, length, context.sample_rate)
  var noise = random.new(1)
  for channel in 0..2 {
    samples = List.filled_by(
      length,
      at => F32((noise.float() - 0.5) * (-7.0 * F64(at) / F64(length)).exp()),
    )
    echo.copy_to_channel(Float32Array(samples), channel)
  }

  room = ConvolverNode(context, buffer: echo)
  level = GainNode(context, gain: room_level)
  source.connect(room)
  room.connect(level)
  level.connect(context.destination)
}
