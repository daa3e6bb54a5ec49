// The one control that sets how fast every pair shimmers.
import math { pi }
import ./saved
import ./session
import ./speaker { Speaker }
import ./tuning { Shimmer, hertz, hertz_text }

const width = 300
const swing = 20.0

task tune_the_bronze {
  restart on saved.shimmer

  Speaker.tune(saved.shimmer)
}

fn retune(tenths: Int) {
  saved.set_shimmer(Shimmer.of(tenths) else return)
  keep_a_key_ringing()
}

// The new rate has to be heard on something. While the slider moves, this strikes now and then.
action keep_a_key_ringing() {
  skip if running

  if session.is_still { session.audition(3) }
  await sleep(1500ms)
}

// The outline of a pair's loudness over one second, as the points of a polygon.
fn swells(shimmer: Shimmer) -> Text {
  heights = List.filled_by(width + 1, x => {
    1.0 + swing * (pi * hertz(shimmer) * F64(x) / F64(width)).cos().abs()
  })

  var top = List<Text>(), bottom = List<Text>()
  for x, height in heights {
    top.push("{x},{(-height).to_fixed(1)}")
    bottom.push("{x},{height.to_fixed(1)}")
  }

  (top + bottom.reversed()).join(" ")
}

pub view Tuner() {
  live rate = "{hertz_text(saved.shimmer)} times a second"

  <section aria-labelledby="shimmer">
    <header class="heading-row">
      <h2 id="shimmer">"Shimmer"</h2><span class="rate">{@rate}</span>
    </header>
    <svg viewBox="0 -22 {width} 44" role="img" aria-label="One second of a pair's loudness">
      <polygon class="swells" points={swells(saved.shimmer)}/>
    </svg>
    <input
      type="range"
      aria-label="Shimmer rate"
      aria-valuetext={@rate}
      min="20"
      max="100"
      step="5"
      value={Int(saved.shimmer)}
      on.input={retune(value)}
    />
    <p class="small-print">
      "Each key is two bars, tuned {hertz_text(saved.shimmer)} Hz apart, so they swell and fade together. Their pitches are written on them."
    </p>
  </section>
}
