// Where you choose a trial's speed, and start it.
import ./saved
import ./session
import ./speeds { paces, pulses_a_minute, step_of }

// On a phone, the keys are far from the button, and you may have scrolled away by the report.
live milestone = session.trial.map(trial => (trial.pacer.top, trial.is_finished))

task bring_the_stage_into_sight {
  restart on @milestone

  if @milestone is not none { Window.scroll_into_view("stage") }
}

pub view Starter() {
  live speed = "{pulses_a_minute(saved.trial_pace)} pulses a minute"

  <section aria-labelledby="trial">
    <header class="heading-row">
      <h2 id="trial">"Trial"</h2><span class="speed">{@speed}</span>
    </header>
    <div class="controls">
      <input
        type="range"
        aria-label="Trial speed"
        aria-valuetext={@speed}
        min="0"
        max={paces.size - 1}
        value={step_of(saved.trial_pace)}
        on.input={saved.set_trial_pace(paces[value])}
      />
      <button
        disabled={not session.can_start_trial}
        on.click={session.start_trial(saved.trial_pace)}
      >
        "Start a trial"
      </button>
    </div>
    if session.can_start_trial {
      <p class="small-print">
        "Your partner holds the pace for four rounds. Then you see how you kept it."
      </p>
    } else {
      <p class="small-print">
        "A trial needs a figure that can be split, with a stroke in your part."
      </p>
    }
  </section>
}
