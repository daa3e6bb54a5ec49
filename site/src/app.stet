import site
import widgets/toasts
import widgets/tooltips
import ./chooser { Chooser, OwnFigures }
import ./coach { Coach }
import ./editor { Editor }
import ./hands
import ./instrument { Instrument }
import ./legend { Legend }
import ./looper { LoopSign, Looper }
import ./playing { Playing }
import ./report { report_of }
import ./report_card { ReportCard }
import ./river { River }
import ./session
import ./speaker { Speaker, SynthSpeaker }
import ./starter { Starter }
import ./transport { Transport }
import ./tuner { Tuner }

const config = site.Config { base: "./" }

with Speaker = SynthSpeaker {}

// The synthesizer is loaded ahead of the first stroke, so that it isn't late for it.
task load_sound { Speaker.switch_on() }

// The page has no field that takes letters, so the keys play wherever the focus is.
fn press(event: KeyEvent) {
  speaker.wake()
  if event.ctrl or event.meta or event.alt { return }
  (hand, key) = hands.touch_of(event.code) else return
  event.prevent_default()
  if not event.repeat { instrument.touch(hand, key) }
}

view Page() {
  // A touch allows sound only as the finger lifts.
  <main
    class="dark"
    on.keydown={press(event)}
    on.pointerdown={speaker.wake()}
    on.pointerup={speaker.wake()}
  >
    <header class="title">
      <h1>"Shimmering " <span>"Bronze Pairs"</span></h1>
      <p>
        "In Bali, two players share one fast melody, each filling the other's rests. "
        "Take half of it. Strike with one hand, and stop the last key with the other."
      </p>
      if speaker.is_unavailable {
        <p class="no-sound" role="alert">
          "This browser won't make the sound. It needs Web Audio, and a page that's served over https."
        </p>
      }
    </header>
    <section class="stage" id="stage" aria-label="Play">
      <Transport/>
      <LoopSign/>
      if session.trial is some(trial) and report_of(trial) is some(report) {
        <ReportCard report={report} pace={trial.pacer.pace}/>
      } else {
        <Coach/>
        <div class="water"><River/></div>
      }
      <Instrument/>
    </section>
    <Chooser/>
    <div class="settings">
      <Editor/>
      <Looper/>
      <Playing/>
      <Starter/>
      <Tuner/>
      <OwnFigures/>
      <Legend/>
    </div>
    <toasts.ToastList/>
    <tooltips.Tooltips/>
  </main>
}
