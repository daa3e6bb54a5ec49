import site
import ./hands
import ./instrument { Instrument }
import ./river { River }
import ./speaker { Speaker, SynthSpeaker }

const config = site.Config { base: "./" }

with Speaker = SynthSpeaker {}

// The synthesizer is loaded ahead of the first stroke, so that it isn't late for it.
task load_sound { Speaker.switch_on() }

fn press(event: KeyEvent) {
  speaker.wake()
  if event.ctrl or event.meta or event.alt or event.in_text_field { return }
  (hand, key) = hands.touch_of(event.code) else return
  event.prevent_default()
  if not event.repeat { instrument.touch(hand, key) }
}

view Page() {
  // A touch allows sound only as the finger lifts.
  <main
    class="dark"
    on.keydown={press(event)}
    on.pointerdown={speaker.wake()}
    on.pointerup={speaker.wake()}
  >
    <h1>"Shimmering Bronze Pairs"</h1>
    <section class="stage" aria-label="Play">
      <div class="water"><River/></div>
      <Instrument/>
    </section>
  </main>
}
