// The bar above the river: how it's going, and the buttons to listen or start over.
import icons { Icon }
import ./session
import ./speeds { paces, pulses_a_minute, step_of }

pub view Transport() {
  live tally = session.trail.tally
  live speed = session.pace.map(pace => "{pulses_a_minute(pace)}") else "–"

  <div class="transport">
    <dl class="tally">
      <div><dt>"Pulses a minute"</dt><dd>{@speed}</dd></div>
      if not session.duet.is_listening() {
        <div><dt>"Clean run"</dt><dd>"{@tally.run}"</dd></div>
        <div><dt>"Gaps"</dt><dd>"{@tally.gaps}"</dd></div>
        <div><dt>"Left ringing"</dt><dd>"{@tally.left_ringing}"</dd></div>
      }
    </dl>
    if session.duet.is_listening() {
      <input
        type="range"
        aria-label="Listening speed"
        aria-valuetext="{@speed} pulses a minute"
        min="0"
        max={paces.size - 1}
        value={step_of(session.listening_pace)}
        on.input={session.set_listening_pace(paces[value])}
      />
    }
    <button
      class="ghost icon"
      aria-label="Start over"
      data-tip="Start over"
      on.click={session.start_over()}
    >
      <Icon name={icons.rotate_ccw}/>
    </button>
    <button
      class="primary listen"
      disabled={not session.duet.has_parts()}
      on.click={session.toggle_listening()}
    >
      if session.duet.is_listening() {
        <Icon name={icons.square}/><span>"Stop"</span>
      } else {
        <Icon name={icons.play}/><span>"Listen"</span>
      }
    </button>
  </div>
}
